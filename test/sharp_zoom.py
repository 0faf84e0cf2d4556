#!/usr/bin/env -S python3 -B
"""The map's lines and labels are sharp when it's zoomed, going by the pixels on the screen.

Each is light with a dark edge. If it's sharp, some pixel there is far brighter than the next.
"""
import sys
import time

from chromium import Page

sharp_step = 120  # Out of 255.

# The greatest step in green from one pixel to the next, in a box of a screenshot.
greatest_step = """async (png, {x, y, width, height}) => {
  const picture = await createImageBitmap(new Blob([Uint8Array.from(atob(png), c => c.charCodeAt())]))
  const pen = new OffscreenCanvas(picture.width, picture.height).getContext('2d')
  pen.drawImage(picture, 0, 0)
  const {data, width: columns} = pen.getImageData(x, y, width, height)
  const green = data.filter((_, at) => at % 4 == 1)
  return Math.max(...Array.from(green, (value, at) => Math.max(
    at % columns == 0 ? 0 : Math.abs(value - green[at - 1]),
    at < columns ? 0 : Math.abs(value - green[at - columns]),
  )))
}"""

boxes = {
    "Canyon strata": "document.querySelector('.target.target-canyon text').getBoundingClientRect()",
}


def expect_sharp(page):
    """The picture may be blurred while the zoom glides, so this gives it time to come to rest."""
    deadline = time.monotonic() + 20
    while True:
        png = page.call("Page.captureScreenshot")["data"]
        steps = {name: page.value(f"({greatest_step})('{png}', {box})") for name, box in boxes.items()}
        if min(steps.values()) >= sharp_step:
            return
        if time.monotonic() > deadline:
            sys.exit(f"The map is blurred. Its greatest steps are {steps}")


def open_map(page, motion):
    page.call("Emulation.setEmulatedMedia", features=[{"name": "prefers-reduced-motion", "value": motion}])
    page.wait_for("canvas[width='1200']")
    expect_sharp(page)


with Page() as page:
    open_map(page, "reduce")
    for scale in [2, 4]:
        page.click("Zoom in")
        page.wait_for(f".map[style*='--zoom: {scale}']")
    expect_sharp(page)
