#!/usr/bin/env -S python3 -B
"""The map's lines and labels are sharp when it's zoomed, going by the pixels on the screen.

Each is light with a dark edge. If it's sharp, some pixel there is far brighter than the next.
"""
import sys
import time

from chromium import Page

# These are just under half of each one's contrast, since a sharp edge may fall across a pixel.
label_step, line_step = 120, 90

# The greatest step in green from one pixel to the next, in a box of a screenshot.
greatest_step = """async (png, {x, y, width, height}) => {
  const picture = await createImageBitmap(new Blob([Uint8Array.from(atob(png), c => c.charCodeAt())]))
  const pen = new OffscreenCanvas(picture.width, picture.height).getContext('2d')
  pen.drawImage(picture, 0, 0)
  const {data, width: columns} = pen.getImageData(x, y, width, height)
  const green = data.filter((_, at) => at % 4 == 1)
  return Math.max(...Array.from(green, (value, at) => Math.max(
    at % columns == 0 ? 0 : Math.abs(value - green[at - 1]),
    at < columns ? 0 : Math.abs(value - green[at - columns]),
  )))
}"""


def box_around(x, y):
    return f"""(map => new DOMRect(
      map.x + {x} * map.width / 240 - 8, map.y + {y} * map.height / 160 - 8, 16, 16,
    ))(document.querySelector('#board').getBoundingClientRect())"""


# These are near enough to the middle to stay in view.
label = "document.querySelector('.target.target-canyon text').getBoundingClientRect()"
parts = [
    ("the oval's outline", box_around(127.8, 80.8), line_step),
    ("a route", box_around(101, 62), line_step),
    ("Canyon strata", label, label_step),
]


def expect_sharp(page):
    """This waits for the zoom to stop gliding, and gives Chromium time to draw it afresh."""
    page.value("Promise.allSettled(document.getAnimations().map(it => it.finished)).then(() => 0)")
    deadline = time.monotonic() + 20
    while True:
        png = page.call("Page.captureScreenshot")["data"]
        blurred = [
            name
            for name, box, least in parts
            if page.value(f"({greatest_step})('{png}', {box})") < least
        ]
        if not blurred:
            return
        if time.monotonic() > deadline:
            sys.exit(f"These are blurred: {', '.join(blurred)}")


def turn_wheel(page, pixels):
    box = page.value("document.querySelector('.map-frame').getBoundingClientRect().toJSON()")
    middle = {"x": box["x"] + box["width"] / 2, "y": box["y"] + box["height"] / 2}
    ctrl = 2
    page.call(
        "Input.dispatchMouseEvent", type="mouseWheel", deltaX=0, deltaY=pixels, modifiers=ctrl, **middle
    )


# The buttons go to full zoom and back, and the wheel stops at scales in between.
for motion in ["reduce", "no-preference"]:
    with Page() as page:
        features = [{"name": "prefers-reduced-motion", "value": motion}]
        page.call("Emulation.setEmulatedMedia", features=features)
        page.wait_for("canvas[width='1200']")
        expect_sharp(page)
        for step in ["Zoom in", "Zoom in", 30, 30, "Show all", -30, -30, -30]:
            before = page.value("document.querySelector('.map').getAttribute('style')")
            if isinstance(step, str):
                page.click(step)
            else:
                turn_wheel(page, step)
            page.wait_for(f".map:not([style='{before}'])")
            expect_sharp(page)
