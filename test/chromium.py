"""Serves the built site and drives it in Chromium, for the scripts beside this."""
import contextlib
import fcntl
import functools
import http.server
import itertools
import json
import os
import shutil
import signal
import subprocess
import sys
import tempfile
import threading
import time

# These taps pop bubble 1.
POPPING = [(1, 2), (4, 2), (7, 2), (1, 1), (4, 1)]

# A browser may deny the page its clipboard. A page that isn't served securely has none at all.
CLIPBOARD_DENIED = "navigator.clipboard.writeText = () => Promise.reject(new DOMException('', 'NotAllowedError'))"
CLIPBOARD_MISSING = "delete Navigator.prototype.clipboard"


class Site(http.server.SimpleHTTPRequestHandler):
    def log_message(self, *_):
        pass


class Tab:
    """A tab, driven by the DevTools protocol. It has storage of its own, unless it's `beside` another."""

    ids = itertools.count()

    def __init__(self, browser, url, beside=None):
        self.browser, self.session = browser, {}
        self.context = beside.context if beside else self.call("Target.createBrowserContext")
        target = self.call("Target.createTarget", url="about:blank", newWindow=True, **self.context)
        self.session = self.call("Target.attachToTarget", flatten=True, **target)
        self.resize(400, 800)
        self.visit(url)

    def visit(self, url):
        self.call("Page.navigate", url=url)
        self.wait_for(".counter")

    def call(self, method, **params):
        request = {"id": next(self.ids), "method": method, "params": params, **self.session}
        self.browser.stdin.write(json.dumps(request).encode() + b"\0")
        self.browser.stdin.flush()
        while True:
            text = bytearray()
            while (byte := self.browser.stdout.read(1)) != b"\0":
                assert byte, "Chromium has stopped"
                text += byte
            reply = json.loads(text)
            if reply.get("id") == request["id"]:
                assert "result" in reply, reply
                return reply["result"]

    def evaluate(self, code):
        reply = self.call("Runtime.evaluate", expression=code, returnByValue=True, awaitPromise=True)
        assert "exceptionDetails" not in reply, reply
        return reply["result"].get("value")

    def resize(self, width, height):
        self.call("Emulation.setDeviceMetricsOverride", width=width, height=height, deviceScaleFactor=1, mobile=False)

    def fill_storage(self):
        self.evaluate("Storage.prototype.setItem = () => { throw new DOMException('', 'QuotaExceededError') }")

    def refuse_clipboard(self, refusal):
        self.evaluate(f"{refusal}; document.execCommand = () => false")

    def click_button(self, label):
        self.evaluate(f"""[...document.querySelectorAll('button')]
            .find(button => (button.ariaLabel ?? button.textContent) == '{label}').click()""")
        self.wait_for_paint()

    def click_selector(self, selector):
        self.evaluate(f"document.querySelector('{selector}').click()")
        self.wait_for_paint()

    def wait_for_paint(self):
        self.evaluate("new Promise(done => requestAnimationFrame(() => requestAnimationFrame(done)))")

    def text(self, selector):
        return self.evaluate(f"document.querySelector('{selector}')?.textContent")

    def moves_and_cells(self):
        return int(self.text(".counter strong")), self.evaluate("document.querySelectorAll('.now .tile').length")

    def make_move(self, selector):
        """A first click only previews, and none counts while cells are falling."""
        before = self.text(".counter")
        while self.text(".counter") == before:
            self.click_selector(selector)

    def play(self, *taps):
        for column, row in taps:
            self.make_move(f"#cell-{column}-{row}")

    def open_bubble(self, number):
        self.click_button("Bubbles")
        self.click_selector(f".level:nth-child({number})")

    def type_code(self, code):
        """Opens the shelf and fills in its field, but doesn't press Open."""
        self.click_button("Bubbles")
        self.evaluate("document.querySelector('.code-form input').focus()")
        self.call("Input.insertText", text=code)

    def close_all(self):
        """Closes this tab and those beside it."""
        self.session = {}
        self.call("Target.disposeBrowserContext", **self.context)

    def wait_for(self, selector):
        while self.text(selector) is None:
            time.sleep(0.05)


def luminance(color):
    red, green, blue = (part / 3294.6 if part <= 10 else ((part / 255 + 0.055) / 1.055) ** 2.4 for part in color)
    return 0.2126 * red + 0.7152 * green + 0.0722 * blue


def contrast(*colors):
    """Compares the lightest of these with the darkest, as WCAG does."""
    return (max(map(luminance, colors)) + 0.05) / (min(map(luminance, colors)) + 0.05)


def start_chromium(profile):
    names = [os.environ.get("CHROME"), os.environ.get("CHROME_PATH"),
             "chrome-headless-shell", "chromium", "chromium-browser", "google-chrome"]
    program = next((name for name in names if name and shutil.which(name)), None)
    assert program, "Chromium isn't on PATH, or named by CHROME_PATH"
    command = [program, "--headless", "--remote-debugging-pipe", "--disable-background-networking",
               f"--user-data-dir={profile}"]
    if os.environ.get("STET_NO_BROWSER_SANDBOX"):
        command.append("--no-sandbox")

    # Chromium reads the protocol from descriptor 3, and writes it to 4.
    return subprocess.Popen(["sh", "-c", 'exec "$@" 3<&0 4>&1 </dev/null >/dev/null 2>&1', "sh", *command],
                            stdin=subprocess.PIPE, stdout=subprocess.PIPE)


@contextlib.contextmanager
def browsing(minutes=2):
    """Gives a browser and the site's address, for a limited time."""
    # The scripts are started side by side, but take turns, or they would upset each other's timing.
    turn = open(__file__)
    fcntl.flock(turn, fcntl.LOCK_EX)
    signal.signal(signal.SIGALRM, lambda *_: sys.exit(f"this took over {minutes} minutes"))
    signal.alarm(60 * minutes)
    handler = functools.partial(Site, directory=os.environ["SITE"])
    server = http.server.ThreadingHTTPServer(("127.0.0.1", 0), handler)
    threading.Thread(target=server.serve_forever, daemon=True).start()

    with tempfile.TemporaryDirectory(ignore_cleanup_errors=True) as profile:
        browser = start_chromium(profile)
        try:
            yield browser, f"http://127.0.0.1:{server.server_port}/"
        finally:
            browser.terminate()
            browser.wait()
