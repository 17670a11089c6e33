"""Drives the built page in Chromium, for what needs real time or a slow processor."""
import contextlib
import functools
import http.server
import json
import os
import select
import subprocess
import tempfile
import threading
import time


class QuietFiles(http.server.SimpleHTTPRequestHandler):
    def log_message(self, *_):
        pass


class Page:
    def __init__(self, browser, address):
        self.browser, self.address = browser, address
        self.last_id, self.unanswered, self.unread, self.session = 0, set(), b"", {}
        target = self.call("Target.createTarget", url="about:blank")
        self.session = self.call("Target.attachToTarget", flatten=True, **target)
        self.call("Emulation.setDeviceMetricsOverride",
                  width=390, height=844, deviceScaleFactor=1, mobile=True)
        self.call("Emulation.setTouchEmulationEnabled", enabled=True)
        self.load()

    def send(self, method, **params):
        """Sends a command without waiting, as a finger doesn't wait for the page."""
        self.last_id += 1
        self.unanswered.add(self.last_id)
        message = dict(id=self.last_id, method=method, params=params, **self.session)
        self.browser.stdin.write(json.dumps(message).encode() + b"\0")
        self.browser.stdin.flush()

    def call(self, method, **params):
        """Waits for this command, and for any that were sent before it."""
        self.send(method, **params)
        while self.unanswered:
            while b"\0" not in self.unread:
                assert select.select([self.browser.stdout], [], [], 60)[0], f"{method} hangs"
                more = os.read(self.browser.stdout.fileno(), 1 << 16)
                assert more, "Chromium has gone"
                self.unread += more
            text, self.unread = self.unread.split(b"\0", 1)
            reply = json.loads(text)
            assert "error" not in reply, reply
            self.unanswered.discard(reply.get("id"))
            if reply.get("id") == self.last_id:
                result = reply["result"]
        return result

    def run(self, script):
        reply = self.call("Runtime.evaluate",
                          expression=script, returnByValue=True, awaitPromise=True)
        assert "exceptionDetails" not in reply, reply
        return reply["result"].get("value")

    def load(self):
        self.run("window.isOld = true")
        self.call("Page.navigate", url=self.address)
        deadline = time.time() + 60
        while not self.run("!window.isOld && !!document.querySelector('h1')"):
            assert time.time() < deadline, "the page didn't load"
            time.sleep(0.1)

    def rest(self):
        """Waits until the page has had each press and drawn, and then outwaits a double press."""
        self.run("0")
        self.run("new Promise(done => requestAnimationFrame(() => setTimeout(done, 700)))")

    def element(self, label):
        return f"""[...document.querySelectorAll('button, input')].findLast(it =>
            (it.ariaLabel ?? it.textContent.trim()) == {json.dumps(label)})"""

    def find(self, label):
        """Gives a control the focus, and returns its middle."""
        return self.run(f"""(it => {{
            it.focus()
            it.scrollIntoView({{block: 'center', behavior: 'instant'}})
            const box = it.getBoundingClientRect()
            return {{x: box.x + box.width / 2, y: box.y + box.height / 2}}
        }})({self.element(label)})""")

    def press(self, way, point, at, count=1):
        """`at` is when the press was made, which may be well before the page gets it."""
        if way == "finger":
            for kind, points in [("touchStart", [point]), ("touchEnd", [])]:
                self.send("Input.dispatchTouchEvent", type=kind, touchPoints=points, timestamp=at)
        elif way == "mouse":
            for kind in ["mousePressed", "mouseReleased"]:
                self.send("Input.dispatchMouseEvent",
                          type=kind, button="left", clickCount=count, timestamp=at, **point)
        else:
            for kind in ["keyDown", "keyUp"]:
                self.send("Input.dispatchKeyEvent",
                          type=kind, key="Enter", text="\r", windowsVirtualKeyCode=13, timestamp=at)

    def entries(self):
        return self.run("JSON.parse(localStorage.getItem(%r)).log.length" % self.pylon_key())

    def pylon_key(self):
        return self.run("Object.keys(localStorage).find(key => key.endsWith('pylon'))")

    def click(self, label):
        self.press("mouse", self.find(label), time.time())
        self.rest()


@contextlib.contextmanager
def open_page(site):
    """Serves the folder on the loopback address, and opens it on a phone's screen."""
    files = functools.partial(QuietFiles, directory=site)
    server = http.server.ThreadingHTTPServer(("127.0.0.1", 0), files)
    threading.Thread(target=server.serve_forever, daemon=True).start()
    with tempfile.TemporaryDirectory(ignore_cleanup_errors=True) as profile:
        # Chromium takes commands on descriptor 3, and replies on 4.
        browser = subprocess.Popen(
            ["sh", "-c", 'exec "$@" 3<&0 4>&1 >/dev/null 2>&1', "sh",
             os.environ.get("CHROME_PATH", "chromium"), "--headless", "--no-sandbox",
             "--remote-debugging-pipe", f"--user-data-dir={profile}"],
            stdin=subprocess.PIPE, stdout=subprocess.PIPE)
        try:
            yield Page(browser, f"http://127.0.0.1:{server.server_port}/")
        finally:
            browser.terminate()
            browser.wait()
