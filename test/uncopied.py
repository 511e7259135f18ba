#!/usr/bin/env python3
"""Presses Copy link in a browser that won't copy, which Stet's own test tabs always will."""
import time

from chromium import CLIPBOARD_DENIED, CLIPBOARD_MISSING, Tab, browsing

with browsing() as (browser, url):
    link = f"{url}?bubble=L5F-999999"
    for refusal in [CLIPBOARD_DENIED, CLIPBOARD_MISSING]:
        tab = Tab(browser, link)
        tab.refuse_clipboard(refusal)
        tab.click_button("Copy link")
        while tab.text("dialog") is None and tab.text(".toast") is None:
            time.sleep(0.1)

        assert tab.text(".toast") is None, "the page said that it had copied the link"
        shown = tab.evaluate("(it => it.value.slice(it.selectionStart, it.selectionEnd))(document.activeElement)")
        assert shown == link, f"{shown!r} is selected, and not the link"
        tab.click_button("Close")
        assert tab.text("dialog") is None, "the link can't be put away"
