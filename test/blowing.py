#!/usr/bin/env python3
"""Times Blow on the built site, since the clock in Stet's own tests is simulated."""
import itertools
import time

from chromium import Tab, browsing

CELLS = {"Small": 32, "Medium": 50, "Large": 60}

# The first took the longest of the first 6,000 of the slowest kind. The second tries every
# candidate, and then falls back on its kind's number 1.
SLOW_CODES = {"L3F-3296": 60, "S3F-11852": 32}


def time_opening(tab, button, code, cells):
    start = time.monotonic()
    tab.click_button(button)
    seconds = time.monotonic() - start
    opened = tab.text(".heading .code")
    assert opened.startswith(code), f"{opened} was opened for {code}"
    assert tab.evaluate("document.querySelectorAll('.now .tile').length") == cells, f"{opened} isn't full"
    assert seconds < 2, f"{opened} took {seconds:.1f} s"
    return seconds, opened


with browsing() as (browser, url):
    tab = Tab(browser, url)
    times = []
    for size, colors, difficulty in itertools.product(CELLS, "345", ["Gentle", "Tricky", "Fiendish"]):
        for button in ["Bubbles", size, f"{colors} colors", difficulty]:
            tab.click_button(button)
        times.append(time_opening(tab, "Blow", f"{size[0]}{colors}{difficulty[0]}-", CELLS[size]))

    for code, cells in SLOW_CODES.items():
        tab.type_code(code)
        times.append(time_opening(tab, "Open", code, cells))

    print("The slowest took {:.2f} s, and was {}.".format(*max(times)))
