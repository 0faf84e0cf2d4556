#!/usr/bin/env -S python3 -B
"""A search gives the same candidates with the connection up, refused or silent. The page goes on
drawing frames through the largest search, even when it has no worker to give that to."""
import sys
import threading
from chromium import Page

FIRST_SIX = [
    "translate(127.5 45.5)",
    "translate(147.5 42.5)",
    "translate(89.5 50.5)",
    "translate(167.5 45.5)",
    "translate(166.5 25.5)",
    "translate(136.5 39.5)",
]

# Notes each value of the progress bar that gets as far as a frame.
WATCH_PROGRESS = """
    window.seen = new Set();
    (function watch() {
        seen.add(document.querySelector('progress')?.value);
        requestAnimationFrame(watch);
    })()
"""


def search(page):
    page.click("Search the map")
    page.wait_for(".candidate-mark", seconds=120)
    return page.value(
        "[...document.querySelectorAll('.candidate-mark')].map(it => it.getAttribute('transform'))"
    )


test_is_over = threading.Event()
connections = {
    "up": lambda path: False,
    "refused": lambda path: True,
    "silent": lambda path: test_is_over.wait(300) or True,
}

for name, is_dropped in connections.items():
    with Page() as page:
        page.wait_for("canvas[width='1200']")
        page.is_dropped = is_dropped
        if (found := search(page)) != FIRST_SIX:
            sys.exit(f"With the connection {name}, the search gave {found}")

test_is_over.set()

# This has the largest oval, and the most placements that fit.
with Page() as page:
    page.wait_for("#oval")
    page.value("location.search = '?lander=ballistic&error=0&ceiling=20'")
    page.wait_for("#oval[rx='50']")
    page.is_dropped = connections["refused"]
    page.value(WATCH_PROGRESS)
    if (found := search(page))[0] != "translate(123.5 47.5)":
        sys.exit(f"The largest search gave {found}")
    if page.value("seen.size") < 20:
        sys.exit("The page stopped drawing during the search")
