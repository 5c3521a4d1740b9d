#!/usr/bin/env python3
"""Opens the built page in a Chromium that refuses its storage, which a page test can't arrange."""
import contextlib
import functools
import http.server
import json
import os
import pathlib
import shutil
import subprocess
import tempfile
import threading
import time

CHROMIUM = os.environ.get("CHROME") or os.environ.get("CHROME_PATH") or shutil.which("chromium")
NOTES = ".album :is(.empty, .refused, .unreadable)"
REFUSED = (
    "This browser won't let the album be opened. To see the portraits that you saved before, "
    "allow this site's storage and reload the page."
)

# Each of these is run before the page loads, and makes another step of reading the album fail.
THROW = "() => { throw new DOMException('refused', 'SecurityError') }"
REFUSALS = [
    "Object.defineProperty(window, 'indexedDB', { value: undefined })",
    f"Object.defineProperty(window, 'indexedDB', {{ get: {THROW} }})",
    f"IDBFactory.prototype.open = {THROW}",
    f"IDBDatabase.prototype.transaction = {THROW}",
    """const begin = IDBDatabase.prototype.transaction
    IDBDatabase.prototype.transaction = function (...all) {
      const transaction = begin.apply(this, all)
      queueMicrotask(() => transaction.abort())
      return transaction
    }""",
]


class Tab:
    """A tab, which is driven over Chromium's debugging pipe."""

    def __init__(self, browser):
        self.browser, self.unread, self.session = browser, b"", {}
        target = self.call("Target.createTarget", url="about:blank")
        self.session = self.call("Target.attachToTarget", flatten=True, **target)
        self.call("Page.enable")

    def call(self, method, **params):
        request = {"id": 1, "method": method, "params": params, **self.session}
        self.browser.stdin.write(json.dumps(request).encode() + b"\0")
        while True:
            while b"\0" not in self.unread:
                more = self.browser.stdout.read(65536)
                assert more, "Chromium has stopped"
                self.unread += more
            text, self.unread = self.unread.split(b"\0", 1)
            reply = json.loads(text)
            if "id" in reply:
                assert "result" in reply, reply
                return reply["result"]

    def run(self, script):
        reply = self.call("Runtime.evaluate", expression=script, returnByValue=True)
        return reply["result"].get("value")

    def texts(self, selector):
        return self.run(f"[...document.querySelectorAll({selector!r})].map(it => it.textContent)")

    def expect(self, selector, texts):
        deadline = time.monotonic() + 60
        while (shown := self.texts(selector)) != texts:
            assert time.monotonic() < deadline, f"{selector} has {shown}, and not {texts}"
            time.sleep(0.1)

    def click(self, selector, text):
        self.expect(selector, [text])
        self.run(f"document.querySelector({selector!r}).click()")

    def fly(self, send):
        self.click("#main-move", send)
        self.click("#main-move", "Skip to the end")

    def open_album(self):
        self.click("header .end", "Album")


@contextlib.contextmanager
def visit(query="", is_blocked=False, refusal=""):
    """Starts Chromium on the one profile. `is_blocked` is the setting that blocks sites' data."""
    setting = {"default_content_setting_values": {"cookies": 2 if is_blocked else 1}}
    (profile / "Default").mkdir(exist_ok=True)
    (profile / "Default/Preferences").write_text(json.dumps({"profile": setting}))
    flags = ["--headless", "--no-sandbox", "--remote-debugging-pipe", f"--user-data-dir={profile}"]

    # Chromium's pipe is its files 3 and 4.
    command = ["sh", "-c", 'exec "$@" 3<&0 4>&1 >/dev/null 2>&1', "sh", CHROMIUM, *flags]
    browser = subprocess.Popen(command, stdin=subprocess.PIPE, stdout=subprocess.PIPE, bufsize=0)
    try:
        tab = Tab(browser)
        tab.call("Page.addScriptToEvaluateOnNewDocument", source=refusal)
        tab.call("Page.navigate", url=f"http://127.0.0.1:{server.server_port}/{query}")
        yield tab
    finally:
        browser.stdin.close()
        browser.wait(60)


def fill_the_marble():
    with visit("?order=marble&launch=pearl_94_70_-13&second=lychee_73_78_13") as tab:
        tab.fly("Send the moon")
        tab.click("#main-move", "Add a second moon")
        tab.fly("Send the second moon")
        tab.expect(".outcome", ["Order filled"])

        # The portrait is on disk a moment later.
        time.sleep(2)


def expect_the_marble():
    with visit() as tab:
        tab.open_album()
        tab.expect(".album li small", ["The Marble · filled", "Pearl, then Lychee"])
        tab.expect(NOTES, [])
        assert len(tab.texts(".stamp.filled")) == 1


def block_the_sites_data():
    with visit("?order=first_ring&launch=pearl_25_70_0", is_blocked=True) as tab:
        tab.open_album()
        tab.expect(NOTES, [REFUSED])
        tab.run("document.querySelector('.album .close').click()")

        # The game goes on, and a new portrait doesn't pass for the whole album.
        tab.fly("Send the moon")
        tab.expect(".outcome", ["Order filled"])
        tab.open_album()
        tab.expect(".album li small", ["A First Ring · filled"])
        tab.expect(NOTES, [REFUSED])


def refuse_in_other_ways():
    for refusal in REFUSALS:
        with visit(refusal=refusal) as tab:
            tab.open_album()
            tab.expect(NOTES, [REFUSED])


class Site(http.server.SimpleHTTPRequestHandler):
    def log_message(self, *_):
        pass


site = functools.partial(Site, directory=os.environ["SITE"])
server = http.server.ThreadingHTTPServer(("127.0.0.1", 0), site)
threading.Thread(target=server.serve_forever, daemon=True).start()
with tempfile.TemporaryDirectory(ignore_cleanup_errors=True) as folder:
    profile = pathlib.Path(folder)
    fill_the_marble()
    expect_the_marble()
    refuse_in_other_ways()
    block_the_sites_data()
    expect_the_marble()
