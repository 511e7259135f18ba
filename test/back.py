#!/usr/bin/env python3
"""Goes Back and Forward to pages that Chromium has kept alive, where Stet's own test tabs load them afresh."""
import operator
import random
import time

from chromium import CLIPBOARD_MISSING, POPPING, Tab, browsing

BACK, FORWARD = -1, 1
ANY_CELL = ".now .cell:has(.tile)"


def leave_for(tab, url):
    tab.evaluate("was_left = true")
    tab.visit(url)


def go(tab, way):
    history = tab.call("Page.getNavigationHistory")
    tab.evaluate("was_left = true")
    tab.call("Page.navigateToHistoryEntry", entryId=history["entries"][history["currentIndex"] + way]["id"])
    time.sleep(0.3)
    tab.wait_for(".counter")
    assert tab.evaluate("window.was_left"), "the page was loaded afresh, so this shows nothing"


def stars_won(tab):
    tab.wait_for(".ending")
    return tab.evaluate("document.querySelector('.ending .stars').ariaLabel")


def check_moves_and_hint(browser, url):
    tab = Tab(browser, url)
    tab.play((1, 1))
    leave_for(tab, f"{url}?bubble=M4T-2718")
    tab.open_bubble(1)
    tab.click_button("Hint")
    tab.play((4, 1), (7, 1))
    go(tab, BACK)
    assert tab.text(".heading h2") == "Bubble 1"
    assert tab.moves_and_cells() == (2, 34), f"Back showed {tab.moves_and_cells()}"
    tab.play((0, 0))
    assert stars_won(tab) == "1 of 3 stars" and tab.text(".best") is None, "Back washed out the hint"
    go(tab, FORWARD)
    assert tab.moves_and_cells() == (1, 0) and stars_won(tab) == "1 of 3 stars", "Forward lost the win"


def check_pop(browser, url):
    tab = Tab(browser, url)
    tab.play(*POPPING[:4])
    leave_for(tab, f"{url}?bubble=1")
    tab.play(POPPING[4])
    go(tab, BACK)
    assert tab.moves_and_cells() == (0, 24) and tab.text(".ending h2") == "Pop!", "Back took back the pop"
    assert tab.text(".controls button:disabled") == "Undo"


def check_refused_save(browser, url):
    tab = Tab(browser, url)
    tab.fill_storage()
    tab.play((1, 1))
    leave_for(tab, f"{url}?bubble=nowhere")
    go(tab, BACK)
    assert tab.moves_and_cells() == (4, 38), "Back lost the latest move, which couldn't be saved"
    go(tab, FORWARD)
    tab.open_bubble(2)
    go(tab, BACK)
    assert tab.text(".heading h2") == "Bubble 2", "a refused save hid a later one"
    tab.open_bubble(1)
    assert tab.moves_and_cells() == (4, 38), "the refused try was lost"


def seen(tab):
    return tab.evaluate("""[
        document.querySelector('.page').innerText,
        ...[...document.querySelectorAll('button')].map(it => [it.className, it.ariaLabel, it.disabled]),
    ]""")


def watch_solution(tab):
    tab.open_bubble(1)
    tab.click_button("Restart")
    tab.play(*POPPING)
    tab.wait_for(".ending")
    tab.click_button("Watch a solution")


def show_link(tab):
    tab.refuse_clipboard(CLIPBOARD_MISSING)
    tab.click_button("Copy link")
    tab.wait_for("dialog")


# Each of these changes what's saved, or leaves something on the screen that a reload wouldn't.
DEEDS = [
    lambda tab: tab.make_move(ANY_CELL),
    watch_solution,
    show_link,
    lambda tab: tab.open_bubble(19),
    lambda tab: tab.click_selector(ANY_CELL),
    *(operator.methodcaller("click_button", label)
      for label in ["Hint", "Undo", "Restart", "Bubbles", "How to play"]),
]


def check_against_reloads(browser, url):
    """Does every deed in each of two pages, in a drawn order, and goes between the pages after each."""
    tab = Tab(browser, f"{url}?bubble=nowhere")
    leave_for(tab, f"{url}?bubble=24")
    reloaded = Tab(browser, url, beside=tab)
    draw = random.Random(1)
    for deeds in zip(draw.sample(DEEDS, len(DEEDS)), draw.sample(DEEDS, len(DEEDS))):
        for deed, way in zip(deeds, [BACK, FORWARD]):
            deed(tab)
            go(tab, way)
            reloaded.visit(url)
            assert seen(tab) == seen(reloaded), f"a reload shows {seen(reloaded)[0]!r}, and not {seen(tab)[0]!r}"


with browsing(minutes=5) as (browser, url):
    for check in [check_moves_and_hint, check_pop, check_refused_save, check_against_reloads]:
        check(browser, url)
