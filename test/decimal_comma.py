#!/usr/bin/env -S python3 -B
"""A browser that's in German takes 2,50 as the ceiling, though it asks for its pages in English.

A page test can only set the language that's asked for.
"""
from chromium import Page

with Page() as page:
    page.call("Emulation.setLocaleOverride", locale="de-DE")
    page.wait_for("#ceiling")
    page.value("(field => { field.focus(); field.select() })(document.querySelector('#ceiling'))")
    page.call("Input.insertText", text="2,50")
    page.call("Input.dispatchKeyEvent", type="keyDown", key="Enter", windowsVirtualKeyCode=13, text="\r")
    page.wait_for(".candidates")
    assert "that fit 2.5%" in page.value("document.querySelector('.search-state').innerText")
