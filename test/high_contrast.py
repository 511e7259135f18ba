#!/usr/bin/env python3
"""Reads the screen's pixels with forced colors on, which Stet's own test tabs can't turn on."""
import time

from chromium import Tab, browsing, contrast

# Gives the colors along a line through each match, between two shares of its width.
ACROSS = """((selector, down, from, to) => [...document.querySelectorAll(selector)].map(element => {
    const box = element.getBoundingClientRect()
    const [left, right] = [from, to].map(share => Math.floor(box.x + share * box.width))
    return Array.from({length: right - left + 1}, (_, x) => pixel(left + x, box.y + down * box.height))
}))"""


# Gives each piece of text that's in view, with the colors that are in its box.
WORDS = """(() => {
    const texts = document.createTreeWalker(document.querySelector('dialog') ?? document.body, NodeFilter.SHOW_TEXT)
    const found = []
    while (texts.nextNode()) {
        const text = texts.currentNode, range = new Range()
        range.selectNode(text)
        const box = range.getClientRects()[0]
        if (!box || !/[a-z0-9]/i.test(text.data) || text.parentElement.closest('.sr-only, :disabled')) continue
        if (document.elementFromPoint(box.x + 1, box.bottom - 1)?.contains(text) != true) continue
        const colors = new Map()
        for (let x = box.x; x < Math.min(box.right, box.x + 40); x++) {
            for (let y = box.y + 2; y < box.bottom - 2; y++) colors.set(`${pixel(x, y)}`, pixel(x, y))
        }
        found.push([text.data, [...colors.values()]])
    }
    return found
})()"""


def photograph(tab):
    """Gives the page a function `pixel`, which reads the screen as it is now."""
    time.sleep(0.5)
    picture = tab.call("Page.captureScreenshot")["data"]
    tab.evaluate(f"""(async () => {{
        const bytes = Uint8Array.from(atob('{picture}'), it => it.charCodeAt())
        const bitmap = await createImageBitmap(new Blob([bytes]))
        const pen = new OffscreenCanvas(bitmap.width, bitmap.height).getContext('2d')
        pen.drawImage(bitmap, 0, 0)
        const {{data, width}} = pen.getImageData(0, 0, bitmap.width, bitmap.height)
        pixel = (x, y) => [0, 1, 2].map(part => data[4 * (Math.floor(y) * width + Math.floor(x)) + part])
    }})()""")


def across(tab, selector, down, start, end):
    lines = tab.evaluate(f"{ACROSS}('{selector}', {down}, {start}, {end})")
    assert lines, f"there's no {selector}"
    return lines


def check_colors_and_marks(tab, selector):
    tints = tab.evaluate(f"""[...document.querySelectorAll('{selector}')]
        .map(it => it.style.backgroundColor.match(/[0-9]+/g).map(Number))""")
    for tint, line in zip(tints, across(tab, selector, 0.5, 0.2, 0.5)):
        assert tint in line, f"{selector} has {line[0]} for {tint}"
        assert contrast(tint, line[-1]) >= 2, f"{selector} has no mark on {tint}"


def check_maps(tab):
    tab.click_selector("#cell-4-1")
    photograph(tab)
    for selector in [".swatch", ".now .tile", ".after .tile"]:
        check_colors_and_marks(tab, selector)

    # A preview's outline is white, and has to stand out from the seam that's beside it.
    for line in across(tab, ".cell:has(.aimed:not(.joins-left))", 0.5, 0.01, 0.15):
        assert [255, 255, 255] in line and contrast(*line) >= 7, "the previewed patch has no outline"
    for line in across(tab, ".cell.fell", 0.5, 0.04, 0.2):
        assert contrast(*line) >= 4.5, "a cell that fell has no frame"

    tab.click_button("Hint")
    photograph(tab)
    for line in across(tab, ".cell.hinted", 0.5, 0.2, 0.4):
        assert [255, 255, 255] in line and contrast(*line) >= 7, "the hint has no ring"


def check_shelf(tab):
    tab.click_button("Bubbles")
    photograph(tab)
    [line] = across(tab, ".level[aria-current] strong", 0.5, 0, 1)
    assert contrast(*line) >= 4.5, "the current bubble's number can't be read"


def check_screen(tab):
    """Whatever is showing, its words can be read, and what the page gives a cell's color has it."""
    photograph(tab)
    words = tab.evaluate(WORDS)
    assert len(words) >= 10, "the words weren't found"
    for text, colors in words:
        assert contrast(*colors) >= 4.5, f"{text!r} has a contrast of {contrast(*colors):.1f}"

    painted = f"{'dialog' if tab.text('dialog') else 'body'} [style*=background-color]"
    if tab.text(painted):
        check_colors_and_marks(tab, painted)


def check_every_screen(tab, url):
    for name in ["19", "2025-01-08", "S3G-1"]:
        tab.visit(f"{url}?bubble={name}")
        for button in ["Hint", "Bubbles"]:
            tab.click_button(button)
            check_screen(tab)

    tab.open_bubble(3)
    tab.play((0, 0), (4, 0), (4, 0))
    tab.wait_for(".ending")
    check_screen(tab)
    tab.click_button("How to play")
    check_screen(tab)


with browsing(minutes=5) as (browser, url):
    for theme in ["dark", "light"]:
        tab = Tab(browser, f"{url}?bubble=19")
        tab.resize(1100, 800)
        tab.call("Emulation.setEmulatedMedia", features=[
            {"name": "forced-colors", "value": "active"}, {"name": "prefers-color-scheme", "value": theme}])
        time.sleep(0.6)
        check_maps(tab)
        check_shelf(tab)
        check_every_screen(tab, url)
        tab.close_all()
