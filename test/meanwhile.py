#!/usr/bin/env python3
"""Saves a move in one tab while another is busy, which Stet's own test tabs never are.

Chromium gives each tab a copy of the storage, and brings that up to date only between events. So a
tab that saves at the end of long work writes over whatever was saved during it.
"""
import time

from chromium import POPPING, Tab, browsing

SLOW_CODE = "L3F-3296"
OPEN, HINT = ".code-form button", ".controls button:nth-child(2)"

# This tells the other tab that the work has begun, and notes when its event ends.
BEGIN = "new BroadcastChannel('busy').postMessage(0); queueMicrotask(() => ended = Date.now())"


# Each of these sets the busy tab up, and returns the work to do.
def follow_link(tab, url):
    tab.call("Page.enable")
    tab.call("Page.addScriptToEvaluateOnNewDocument", source=f"""
        const replace = history.replaceState.bind(history)
        history.replaceState = (...parts) => {{ {BEGIN}; replace(...parts) }}""")

    def work():
        tab.visit(f"{url}?bubble={SLOW_CODE}")
        assert tab.text(".heading .code") == SLOW_CODE

    return work


def pressing(tab, *selectors):
    """Each press is an event of its own, which is already waiting when the last one ends."""
    first, *rest = (f"document.querySelector('{selector}').click()" for selector in selectors)
    queued = "".join(f"setTimeout(() => {press});" for press in rest)
    return lambda: tab.evaluate(f"{queued} {BEGIN}; {first}; new Promise(done => setTimeout(done))")


def open_code(tab, _):
    tab.type_code(SLOW_CODE)
    return pressing(tab, OPEN)


def open_code_and_press_on(tab, _):
    tab.type_code(SLOW_CODE)
    return pressing(tab, OPEN, HINT)


def open_last_bubble(tab, _):
    tab.click_button("Bubbles")
    return pressing(tab, ".level:last-child")


def take_hint(tab, _):
    tab.open_bubble(24)
    tab.play((0, 0), (4, 0), (8, 0))
    return pressing(tab, HINT)


# With each is how many times slower the busy tab is made at first.
WAYS = {follow_link: 2, open_code: 2, open_code_and_press_on: 2, open_last_bubble: 24, take_hint: 24}


def check(browser, url, way, least_slowness, taps, expected):
    """Makes the last of these taps during the work, and slows the busy tab until that's long enough."""
    for slowness in (least_slowness * 2**doublings for doublings in range(4)):
        player = Tab(browser, url)
        player.play(*taps[:-1])
        busy = Tab(browser, url, beside=player)
        work = way(busy, url)
        time.sleep(1.5)
        cell = "#cell-{}-{}".format(*taps[-1])
        player.click_selector(cell)
        player.evaluate(f"""moved = new Promise(done => {{
            (channel = new BroadcastChannel('busy')).onmessage = () => setTimeout(() => {{
                document.querySelector('{cell}').click()
                done(Date.now())
            }}, 300)
        }}); 0""")

        busy.call("Emulation.setCPUThrottlingRate", rate=slowness)
        work()
        busy.call("Emulation.setCPUThrottlingRate", rate=1)
        was_meanwhile = player.evaluate("moved") + 100 < busy.evaluate("ended")
        time.sleep(0.5)
        assert player.moves_and_cells()[0] == 5 - len(taps), "no move was made"
        for number in [2, 1]:
            player.open_bubble(number)
        assert player.moves_and_cells() == expected, f"{way.__name__} left {player.moves_and_cells()}"
        player.close_all()
        if was_meanwhile:
            return

    assert False, f"{way.__name__} was over before the move, so this shows nothing"


with browsing(minutes=5) as (browser, url):
    for way, slowness in WAYS.items():
        check(browser, url, way, slowness, [(1, 1)], (4, 38))
    check(browser, url, follow_link, WAYS[follow_link], POPPING, (5, 40))
