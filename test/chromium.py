"""Drives Chromium by its debugging pipe, for touches that a page test can't make."""
import functools
import http.server
import json
import os
import shutil
import subprocess
import tempfile
import threading


def find():
    names = [os.environ.get("CHROME"), os.environ.get("CHROME_PATH"), "chromium", "google-chrome"]
    return next((name for name in names if name and shutil.which(name)), None)


class QuietHandler(http.server.SimpleHTTPRequestHandler):
    def log_message(self, *_):
        pass


class Tab:
    """A tab with a touch screen, which is served the built site."""

    def __init__(self, site):
        handler = functools.partial(QuietHandler, directory=site)
        server = http.server.ThreadingHTTPServer(("127.0.0.1", 0), handler)
        threading.Thread(target=server.serve_forever, daemon=True).start()
        self.url = f"http://127.0.0.1:{server.server_port}/"
        self.profile = tempfile.TemporaryDirectory(ignore_cleanup_errors=True)
        flags = ["--headless", "--remote-debugging-pipe", f"--user-data-dir={self.profile.name}"]
        if os.getuid() == 0:
            flags.append("--no-sandbox")

        # Chromium reads commands from descriptor 3, and answers on 4.
        self.process = subprocess.Popen(
            ["sh", "-c", 'exec "$@" 3<&0 4>&1 >/dev/null 2>&1', "sh", find(), *flags],
            stdin=subprocess.PIPE,
            stdout=subprocess.PIPE,
        )
        self.unread, self.last_id, self.session = b"", 0, None
        target = self.call("Target.createTarget", url="about:blank")["targetId"]
        self.session = self.call("Target.attachToTarget", targetId=target, flatten=True)["sessionId"]
        self.call("Emulation.setTouchEmulationEnabled", enabled=True)

    def __enter__(self):
        return self

    def __exit__(self, *_):
        self.process.terminate()
        self.process.wait()
        self.profile.cleanup()

    def call(self, method, **params):
        self.last_id += 1
        command = {"id": self.last_id, "method": method, "params": params}
        if self.session:
            command["sessionId"] = self.session
        self.process.stdin.write(json.dumps(command).encode() + b"\0")
        self.process.stdin.flush()
        while True:
            while b"\0" not in self.unread:
                received = self.process.stdout.read1()
                assert received, "Chromium has stopped"
                self.unread += received
            message, self.unread = self.unread.split(b"\0", 1)
            answer = json.loads(message)
            if answer.get("id") == self.last_id:
                assert "error" not in answer, answer
                return answer["result"]

    def js(self, code):
        answer = self.call("Runtime.evaluate", expression=code, awaitPromise=True, returnByValue=True)
        assert "exceptionDetails" not in answer, answer
        return answer["result"].get("value")

    def settle(self):
        self.js("new Promise(done => requestAnimationFrame(() => requestAnimationFrame(done)))")

    def open(self, width, height, job, plan=()):
        """Opens the page as it would be if this job had been left with this plan."""
        self.call(
            "Emulation.setDeviceMetricsOverride",
            width=width, height=height, deviceScaleFactor=1, mobile=True,
        )
        self.call("Page.navigate", url=self.url + "icon.svg")
        save = json.dumps({"job": job, "plans": {job: plan}})
        self.js(f"localStorage.clear(); localStorage['stacking-the-kiln'] = {json.dumps(save)}")
        self.call("Page.navigate", url=self.url)
        while not self.js("document.querySelector('#chamber') != null"):
            self.settle()
        self.settle()

    def each(self, selector, code):
        """What the code gives for each match, which it calls `it`."""
        return self.js(f"[...document.querySelectorAll({json.dumps(selector)})].map(it => {code})")

    def box(self, selector):
        return self.each(selector, "it.getBoundingClientRect().toJSON()")[0]

    def middle(self, selector):
        box = self.box(selector)
        return box["x"] + box["width"] / 2, box["y"] + box["height"] / 2

    def slide(self, places, across=1):
        """Puts a fingertip that's this many pixels across on the first place, and slides it."""
        for i, (x, y) in enumerate(places):
            finger = {"x": x, "y": y, "radiusX": across / 2, "radiusY": across / 2}
            kind = "touchMove" if i else "touchStart"
            self.call("Input.dispatchTouchEvent", type=kind, touchPoints=[finger])

    def tap_with_second_finger(self, first, second):
        """The first finger is already down, and stays where it is."""
        fingers = [{"x": x, "y": y, "id": i} for i, (x, y) in enumerate([first, second])]
        self.call("Input.dispatchTouchEvent", type="touchStart", touchPoints=fingers)
        self.call("Input.dispatchTouchEvent", type="touchEnd", touchPoints=fingers[1:])

    def end_touch(self, kind="touchEnd"):
        self.call("Input.dispatchTouchEvent", type=kind, touchPoints=[])
        self.settle()

    def touch(self, places, across=1):
        self.slide(places, across)
        self.end_touch()

    def press_enter(self, selector):
        self.each(selector, "it.focus()")
        for kind in ["keyDown", "keyUp"]:
            self.call("Input.dispatchKeyEvent", type=kind, key="Enter", text="\r")
        self.settle()
