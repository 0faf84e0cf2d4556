#!/usr/bin/env -S python3 -B
"""A drag ends once the mouse's button is up, even if the page never heard it being let go.

That happens when something else takes the release, such as the browser's context menu.
"""
from chromium import Page


def mouse(page, kind, x, y, is_down):
    box = page.value("document.querySelector('#board').getBoundingClientRect().toJSON()")
    page.call(
        "Input.dispatchMouseEvent",
        type=kind,
        x=box["x"] + (x + 0.5) * box["width"] / 240,
        y=box["y"] + (y + 0.5) * box["height"] / 160,
        button="left" if is_down else "none",
        buttons=int(is_down),
        clickCount=int(kind == "mousePressed"),
    )


# Each has where the oval is held, where that's dragged to, and where it leaves the oval.
drags = [
    ((146, 64), (140, 64), "translate(140.5 64.5)"),
    ((181, 50), (186, 24), "rotate(-45)"),
    ((111, 78), (100, 64), "rotate(0)"),
]

for start, end, transform in drags:
    with Page() as page:
        page.wait_for("#oval")
        mouse(page, "mousePressed", *start, is_down=True)
        mouse(page, "mouseMoved", *end, is_down=True)
        page.wait_for(f".dragging [transform='{transform}']")
        mouse(page, "mouseMoved", 30, 130, is_down=False)
        page.wait_for(f".map:not(.dragging) [transform='{transform}']")
