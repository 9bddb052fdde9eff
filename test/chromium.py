"""Drives the built site in Chromium, for what test_tabs can't do: forced colors, and true races."""
import contextlib
import functools
import http.server
import json
import os
import select
import shutil
import subprocess
import tempfile
import threading
import time


class Site(http.server.SimpleHTTPRequestHandler):
    def log_message(self, *_):
        pass


class Browser:
    def __init__(self, process, origin):
        self.process, self.origin = process, origin
        self.unread, self.last_id = b"", 0

    def send(self, method, session=None, **params):
        """Starts a DevTools command, and doesn't wait for it."""
        self.last_id += 1
        message = {"id": self.last_id, "method": method, "params": params}
        if session:
            message["sessionId"] = session
        self.process.stdin.write(json.dumps(message).encode() + b"\0")
        self.process.stdin.flush()

    def call(self, method, session=None, **params):
        self.send(method, session, **params)
        while True:
            while b"\0" not in self.unread:
                assert select.select([self.process.stdout], [], [], 60)[0], f"{method} hung"
                more = os.read(self.process.stdout.fileno(), 1 << 20)
                assert more, "Chromium has stopped"
                self.unread += more
            text, self.unread = self.unread.split(b"\0", 1)
            reply = json.loads(text)
            if reply.get("id") == self.last_id:
                assert "error" not in reply, reply
                return reply["result"]

    @contextlib.contextmanager
    def blank_tabs(self, count):
        """Tabs that share a new, empty storage."""
        profile = self.call("Target.createBrowserContext")
        yield [Tab(self, profile) for _ in range(count)]
        self.call("Target.disposeBrowserContext", **profile)


class Tab:
    def __init__(self, browser, profile):
        self.origin = browser.origin
        # In a window of its own, a tab is drawn whichever one has the focus.
        target = browser.call("Target.createTarget", url="about:blank", newWindow=True, **profile)
        session = browser.call("Target.attachToTarget", flatten=True, **target)["sessionId"]
        self.send = functools.partial(browser.send, session=session)
        self.call = functools.partial(browser.call, session=session)

    def run(self, script):
        reply = self.call("Runtime.evaluate", expression=script, awaitPromise=True, returnByValue=True)
        assert "exceptionDetails" not in reply, reply
        return reply["result"].get("value")

    def becomes_true(self, script, seconds=20):
        end = time.monotonic() + seconds
        while time.monotonic() < end:
            # A page that's being replaced can't answer.
            with contextlib.suppress(AssertionError):
                if self.run(f"Boolean({script})"):
                    return True
            time.sleep(0.05)
        return False

    def shows(self, text):
        return self.becomes_true(f"document.body.innerText.includes({json.dumps(text)})")

    def start_loading(self, address):
        self.send("Page.navigate", url=self.origin + address)

    def visit(self, address):
        self.run("window.isOld = true")
        self.start_loading(address)
        assert self.becomes_true("!window.isOld && document.querySelector('main')"), address

    def click(self, selector):
        element = f"document.querySelector({json.dumps(selector)})"
        assert self.becomes_true(element), f"nothing matches {selector}"
        self.run(f"{element}.click()")

    def resize(self, width, height, pixel_ratio=1):
        self.call(
            "Emulation.setDeviceMetricsOverride",
            width=width, height=height, deviceScaleFactor=pixel_ratio, mobile=False,
        )


@contextlib.contextmanager
def open_browser():
    names = [os.environ.get("CHROME"), os.environ.get("CHROME_PATH"), "chromium", "google-chrome"]
    program = next(filter(None, (shutil.which(name) for name in names if name)), None)
    assert program, "Chromium wasn't found on PATH, or by CHROME_PATH"
    site = functools.partial(Site, directory=os.environ["SITE"])
    with http.server.ThreadingHTTPServer(("127.0.0.1", 0), site) as server:
        threading.Thread(target=server.serve_forever, daemon=True).start()
        with tempfile.TemporaryDirectory(ignore_cleanup_errors=True) as folder:
            flags = ["--headless", "--remote-debugging-pipe", f"--user-data-dir={folder}"]
            # Root can't have Chromium's sandbox, and only this site is ever loaded.
            if os.geteuid() == 0:
                flags.append("--no-sandbox")
            # DevTools reads from file 3, and writes to file 4.
            process = subprocess.Popen(
                ["sh", "-c", 'exec "$@" 3<&0 4>&1 >/dev/null 2>&1', "sh", program, *flags],
                stdin=subprocess.PIPE, stdout=subprocess.PIPE,
            )
            browser = Browser(process, f"http://127.0.0.1:{server.server_port}")
            try:
                yield browser
            finally:
                browser.send("Browser.close")
                process.wait()
