#!/usr/bin/env python3
"""Measures the contrast of the word Dismiss, since Stet's own test tabs can't read a style."""
from chromium import Tab, browsing, contrast

# Paints each background from the page's up to the button's, and then the color of its words.
COLORS = """(() => {
    const button = [...document.querySelectorAll('button')].find(it => it.textContent == 'Dismiss')
    const pen = new OffscreenCanvas(1, 1).getContext('2d')
    const paint = color => {
        pen.fillStyle = color
        pen.fillRect(0, 0, 1, 1)
        return [...pen.getImageData(0, 0, 1, 1).data.slice(0, 3)]
    }
    const behind = it => {
        if (it.parentElement) behind(it.parentElement)
        return paint(getComputedStyle(it).backgroundColor)
    }
    return [behind(button), paint(getComputedStyle(button).color)]
})()"""


with browsing() as (browser, url):
    tab = Tab(browser, url)
    tab.resize(360, 740)
    tab.fill_storage()
    tab.play((1, 1))
    tab.wait_for("#notices button")
    colors = tab.evaluate(COLORS)
    assert tab.text(".counter") == "4 moves left", "no move was made"
    assert contrast(*colors) >= 4.5, f"the contrast is {contrast(*colors):.1f}, and WCAG asks for 4.5"
