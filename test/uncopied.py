#!/usr/bin/env python3
"""Presses Copy link in a browser that won't copy, which Stet's own test tabs always will."""
import time

from chromium import Tab, browsing

REFUSALS = [
    "navigator.clipboard.writeText = () => Promise.reject(new DOMException('', 'NotAllowedError'))",
    # A page that isn't served securely has no clipboard at all.
    "delete Navigator.prototype.clipboard",
]

with browsing() as (browser, url):
    link = f"{url}?bubble=L5F-999999"
    for refusal in REFUSALS:
        tab = Tab(browser, link)
        tab.evaluate(f"{refusal}; document.execCommand = () => false")
        tab.click("Copy link")
        while tab.text("dialog") is None and tab.text(".toast") is None:
            time.sleep(0.1)

        assert tab.text(".toast") is None, "the page said that it had copied the link"
        shown = tab.evaluate("(it => it.value.slice(it.selectionStart, it.selectionEnd))(document.activeElement)")
        assert shown == link, f"{shown!r} is selected, and not the link"
        tab.click("Close")
        assert tab.text("dialog") is None, "the link can't be put away"
