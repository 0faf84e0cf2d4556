#!/usr/bin/env -S python3 -B
"""Once the page has opened, every layer of every region is drawn with nothing more from its host."""
from chromium import Page


def see_every_layer(page):
    page.wait_for("canvas[width='240'], canvas[width='1200']")
    for layer, drawing in [
        ("Risk map", ".shows-risk .bands:not(.stale)"),
        ("Driving", ".shows-driving .no-route"),
        ("Hazards", ".shows-hazards .hazards"),
    ]:
        page.click(layer)
        page.wait_for(drawing)


# The connection drops before any worker has started, or after one has.
for has_worker in [False, True]:
    with Page(lambda path: "worker" in path and not has_worker) as page:
        page.wait_for("canvas[width='1200']" if has_worker else "#oval")
        page.is_dropped = lambda path: True
        see_every_layer(page)
        page.click("Next region")
        page.wait_for("[aria-label='Map of Oriel Vallis']")
        see_every_layer(page)
