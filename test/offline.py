#!/usr/bin/env -S python3 -B
"""Once the page has opened, it needs nothing more from its host."""
from chromium import Page

with Page() as page:
    page.wait_for("canvas[width='1200']")
    page.is_dropped = lambda path: True
    page.click("Risk map")
    page.wait_for(".bands:not(.stale)")
