#!/usr/bin/env python3
"""Taps the built site with a pen, which Stet's own test tabs don't have.

The pen leaves the page's range each time that it's lifted. Its first tap has to leave a preview,
so that its second clears the patch. That's tried on the bubble and on the map.
"""
import functools

from chromium import Tab, browsing


def tap_with_pen(tab, selector, across, down):
    box = tab.evaluate(f"document.querySelector('{selector}').getBoundingClientRect().toJSON()")
    place = {"x": box["x"] + across * box["width"], "y": box["y"] + down * box["height"]}
    pen = functools.partial(tab.call, "Input.dispatchMouseEvent", pointerType="pen")
    pen(type="mousePressed", button="left", clickCount=1, force=0.5, **place)
    pen(type="mouseReleased", button="left", clickCount=1, **place)
    pen(type="mouseMoved", x=-1, y=-1)
    tab.wait_for_paint()


def check(tab, selector, across, down):
    tab.evaluate(f"""left = []; document.querySelector('{selector}')
        .addEventListener('pointerleave', event => left.push(event.pointerType))""")

    tap_with_pen(tab, selector, across, down)

    # Chromium moves its mouse along with this pen, and may report that leaving too after a layout.
    assert tab.evaluate("left[0]") == "pen", f"the pen didn't leave {selector}"
    assert tab.text(".counter") == "5 moves left", f"the first tap on {selector} made a move"
    assert tab.text(".forecast").startswith("Clears 2 sky cells"), f"no preview stayed on {selector}"

    tap_with_pen(tab, selector, across, down)
    assert tab.text(".counter") == "4 moves left", f"the second tap on {selector} made no move"
    assert tab.text("#cell-4-1") == "rose", f"the second tap on {selector} cleared another patch"


with browsing() as (browser, url):
    # Both of these points are in the first bubble's cell (4, 1).
    check(Tab(browser, url), "canvas", 0.41, 0.59)
    check(Tab(browser, url), ".now .map", 0.45, 0.625)
