#!/usr/bin/env python3
"""Saves a move in one tab while another is busy, which Stet's own test tabs never are.

Chromium gives each tab a copy of the storage, and brings that up to date only between events. So a
tab that saves at the end of long work writes over whatever was saved during it.
"""
import time

from chromium import Tab, browsing

POPPING = [(1, 2), (4, 2), (7, 2), (1, 1), (4, 1)]
SLOW_CODE = "L3F-3296"
BEGIN = "new BroadcastChannel('busy').postMessage(0)"


def follow_link(tab, url):
    tab.call("Page.enable")
    tab.call("Page.addScriptToEvaluateOnNewDocument", source=f"""
        const replace = history.replaceState.bind(history)
        history.replaceState = (...parts) => {{ {BEGIN}; replace(...parts) }}""")
    tab.visit(f"{url}?bubble={SLOW_CODE}")
    assert tab.text(".heading .code") == SLOW_CODE


def check(browser, url, work, taps, expected):
    """Makes the last of these taps during the work, and slows the busy tab until that's long enough."""
    for slowness in [1, 4, 16, 64]:
        player = Tab(browser, url)
        player.play(*taps[:-1])
        busy = Tab(browser, url, beside=player)
        time.sleep(1.5)
        cell = "#cell-{}-{}".format(*taps[-1])
        player.press(cell)
        player.evaluate(f"""moved = new Promise(done => {{
            (channel = new BroadcastChannel('busy')).onmessage = () => setTimeout(() => {{
                document.querySelector('{cell}').click()
                done(Date.now())
            }}, 300)
        }}); 0""")

        busy.call("Emulation.setCPUThrottlingRate", rate=slowness)
        work(busy, url)
        finished = busy.evaluate("Date.now()")
        busy.call("Emulation.setCPUThrottlingRate", rate=1)
        was_meanwhile = player.evaluate("moved") + 100 < finished
        time.sleep(0.5)
        assert player.moves_and_cells()[0] == 5 - len(taps), "no move was made"
        for number in [2, 1]:
            player.open_bubble(number)
        assert player.moves_and_cells() == expected, f"{work.__name__} left {player.moves_and_cells()}"
        player.close_all()
        if was_meanwhile:
            return

    assert False, f"{work.__name__} was over before the move, so this shows nothing"


with browsing() as (browser, url):
    check(browser, url, follow_link, [(1, 1)], (4, 38))
    check(browser, url, follow_link, POPPING, (5, 40))
