"""Opens the built page in Chromium, for what a Stet page test can't set up.

The scripts beside this one import it. It speaks the DevTools protocol over a pipe.
"""
import contextlib
import functools
import http.server
import json
import os
import shutil
import subprocess
import tempfile
import threading
import time

# These are as in samples.tests.
BUILD_A = dict(weight="plumb_bob", spring="stiff", oil="dry", levers=[5, 4], link="rod")
BUILD_E = dict(weight="cannonball", spring="soft", oil="medium", levers=[8, 6], link="cord")


class QuietHandler(http.server.SimpleHTTPRequestHandler):
    def log_message(self, *_):
        pass


class Tab:
    def __init__(self, browser):
        self.browser = browser
        self.calls = 0
        self.unread = b""
        self.session = None
        target = self.call("Target.createTarget", url="about:blank")["targetId"]
        self.session = self.call("Target.attachToTarget", targetId=target, flatten=True)["sessionId"]

    def call(self, method, **params):
        self.calls += 1
        request = dict(id=self.calls, method=method, params=params)
        if self.session and not method.startswith("Browser."):
            request["sessionId"] = self.session
        self.browser.stdin.write(json.dumps(request).encode() + b"\0")
        self.browser.stdin.flush()
        while True:
            reply = self.next_message()
            if reply.get("id") == self.calls:
                assert "error" not in reply, (method, reply["error"])
                return reply["result"]

    def next_message(self):
        while b"\0" not in self.unread:
            more = self.browser.stdout.read1()
            assert more, "Chromium has stopped"
            self.unread += more
        message, self.unread = self.unread.split(b"\0", 1)
        return json.loads(message)

    def evaluate(self, code):
        reply = self.call("Runtime.evaluate", expression=code, awaitPromise=True, returnByValue=True)
        assert "exceptionDetails" not in reply, (code, reply["exceptionDetails"])
        return reply["result"].get("value")

    def wait_for(self, condition):
        assert becomes_true(lambda: self.evaluate(f"!!({condition})")), f"never true: {condition}"

    def texts(self, selector):
        return self.evaluate(f"{matches(selector)}.map(it => it.innerText.trim())")

    def press(self, label):
        """Presses the button that has this label, once it's there."""
        button = f"{matches('button')}.find(it => (it.ariaLabel ?? it.innerText.trim()) == {json.dumps(label)})"
        self.wait_for(button)
        self.evaluate(f"{button}.click()")

    def resize(self, width, height, pixel_ratio=1):
        self.call("Emulation.setDeviceMetricsOverride",
                  width=width, height=height, deviceScaleFactor=pixel_ratio, mobile=False)

    def fit(self, instrument):
        """Saves the parts as another tab would."""
        saved = json.dumps(json.dumps(instrument))
        self.evaluate(f"""
            localStorage.setItem("instrument", {saved});
            dispatchEvent(new StorageEvent("storage", {{key: "instrument", newValue: {saved}, storageArea: localStorage}}))
        """)

    def run_with(self, instrument):
        self.fit(instrument)
        self.press("Run the day")
        self.press("Skip to the end")
        self.wait_for("document.querySelector('#report')")


def matches(selector):
    return f"[...document.querySelectorAll({json.dumps(selector)})]"


def becomes_true(condition, seconds=60):
    deadline = time.monotonic() + seconds
    while not condition():
        if time.monotonic() > deadline:
            return False
        time.sleep(0.1)
    return True


@contextlib.contextmanager
def open_page(*flags):
    """Gives a tab that shows the site in $SITE, with nothing saved."""
    names = [os.environ.get("CHROME_PATH", ""), "chromium", "chromium-browser", "google-chrome"]
    program = next(filter(None, map(shutil.which, names)), None)
    assert program, "this needs Chromium"

    # Chromium won't start its sandbox for root. It only opens our own page.
    if os.geteuid() == 0:
        flags += ("--no-sandbox",)

    handler = functools.partial(QuietHandler, directory=os.environ["SITE"])
    with http.server.ThreadingHTTPServer(("127.0.0.1", 0), handler) as server, \
            tempfile.TemporaryDirectory(ignore_cleanup_errors=True) as profile:
        threading.Thread(target=server.serve_forever, daemon=True).start()

        # Chromium reads the protocol from descriptor 3, and answers on 4.
        browser = subprocess.Popen(
            ["sh", "-c", 'exec "$@" 3<&0 4>&1 >/dev/null', "sh", program, "--headless",
             "--remote-debugging-pipe", f"--user-data-dir={profile}", *flags],
            stdin=subprocess.PIPE, stdout=subprocess.PIPE, stderr=subprocess.DEVNULL)
        try:
            tab = Tab(browser)
            tab.call("Page.navigate", url=f"http://127.0.0.1:{server.server_port}/")
            tab.wait_for("document.querySelector('.scene')")
            yield tab
        finally:
            browser.terminate()
            browser.wait()
            server.shutdown()
