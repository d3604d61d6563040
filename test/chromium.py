"""Drives a real Chromium on the built site, for what a page test can't do. The scripts import it."""
import contextlib, functools, http.server, json, os, shutil, signal, subprocess, sys, tempfile
import threading, time

CHROMIUM = os.environ.get("CHROME_PATH") or os.environ.get("CHROME") or next(
    filter(None, map(shutil.which, ["chromium", "chromium-browser", "google-chrome"])), None)


class Site(http.server.SimpleHTTPRequestHandler):
    def log_message(self, *_):
        pass


@functools.cache
def site_port():
    server = http.server.ThreadingHTTPServer(
        ("127.0.0.1", 0), functools.partial(Site, directory=os.environ["SITE"]))
    threading.Thread(target=server.serve_forever, daemon=True).start()
    return server.server_port


class Tab:
    """Speaks the DevTools protocol to a browser's one tab."""

    def __init__(self, requests, replies):
        self.requests, self.replies = requests, replies
        self.unread, self.count, self.session = b"", 0, {}
        target = self.call("Target.createTarget", url="about:blank")
        self.session = self.call("Target.attachToTarget", flatten=True, **target)

    def call(self, method, **params):
        self.count += 1
        request = {"id": self.count, "method": method, "params": params, **self.session}
        os.write(self.requests, json.dumps(request).encode() + b"\0")
        while True:
            while b"\0" not in self.unread:
                self.unread += os.read(self.replies, 1 << 16) or sys.exit("Chromium has gone")
            message, self.unread = self.unread.split(b"\0", 1)
            if (reply := json.loads(message)).get("id") == self.count:
                return reply["result"]

    def run(self, script):
        result = self.call("Runtime.evaluate", expression=script, returnByValue=True, awaitPromise=True)
        assert "exceptionDetails" not in result, result
        return result["result"].get("value")

    def texts(self, selector):
        return self.run(f"[...document.querySelectorAll({selector!r})].map(it => it.textContent)")

    def expect(self, selector, texts):
        deadline = time.monotonic() + 15
        while (shown := self.texts(selector)) != texts:
            assert time.monotonic() < deadline, f"{selector} shows {shown}, and not {texts}"
            time.sleep(0.05)

    def click(self, selector):
        self.run(f"document.querySelector({selector!r}).click()")

    def click_button(self, name):
        """Clicks the button that has this label, or else these words."""
        self.run(f"""[...document.querySelectorAll("button")]
          .find(it => (it.ariaLabel ?? it.textContent).trim() == {name!r}).click()""")

    def open_game(self, host="127.0.0.1"):
        self.run("document.body?.replaceChildren()")
        self.call("Page.navigate", url=f"http://{host}:{site_port()}/")
        self.expect(".start", ["Start the ride"])

    def open_ride(self, number):
        """Opens a ride as a new player would find it, since each host has its own storage."""
        self.open_game(f"player{self.count}.localhost")
        self.click_button("All rides")
        self.click(f"[aria-label^='Ride {number}:']")
        self.expect(".brief .eyebrow", [f"Ride {number}"])

    def resize(self, width, height, has_touch=False):
        """A touch screen has larger buttons, and its scroll bar takes no room."""
        self.call("Emulation.setTouchEmulationEnabled", enabled=has_touch)
        self.call("Emulation.setDeviceMetricsOverride", width=width, height=height,
                  deviceScaleFactor=1, mobile=has_touch)

    def tap(self, selector):
        """Scrolls to an element, and touches whatever is at its middle."""
        x, y = self.run(f"""(it => {{
          it.scrollIntoView({{block: "center"}})
          const box = it.getBoundingClientRect()
          return [box.x + box.width / 2, box.y + box.height / 2]
        }})(document.querySelector({selector!r}))""")
        self.settle()
        self.call("Input.dispatchTouchEvent", type="touchStart", touchPoints=[{"x": x, "y": y}])
        self.call("Input.dispatchTouchEvent", type="touchEnd", touchPoints=[])

    def set_media(self, **features):
        """Motion is always reduced, so that nothing is measured on its way."""
        features["prefers_reduced_motion"] = "reduce"
        self.call("Emulation.setEmulatedMedia", features=[
            {"name": name.replace("_", "-"), "value": value} for name, value in features.items()])

    def press(self, keys):
        for key in keys:
            for kind in ["keyDown", "keyUp"]:
                self.call("Input.dispatchKeyEvent", type=kind, key=key)
        self.settle()

    def settle(self):
        self.run("""(async () => {
          for (let frame = 0; frame < 3; frame++) await new Promise(requestAnimationFrame)
        })()""")

    def pass_ride(self):
        while not self.texts(".start.ready"):
            self.click(".hint")
        self.click(".start")

    def expect_tally(self, tally):
        self.click_button("All rides")
        self.expect(".tally", [tally])
        self.click_button("Close")


def new_profile():
    return tempfile.TemporaryDirectory(ignore_cleanup_errors=True)


@contextlib.contextmanager
def opened(profile, font=16):
    """Gives a tab in a browser that's killed when the block ends. `font` is its setting, in pixels."""
    if not CHROMIUM:
        sys.exit("Chromium wasn't found on PATH, or by CHROME_PATH")

    (its_in, requests), (replies, its_out) = os.pipe(), os.pipe()
    browser = subprocess.Popen(
        ["bash", "-c", f'exec "$@" 3<&{its_in} 4>&{its_out}', "-", CHROMIUM, "--headless",
         "--no-sandbox", "--remote-debugging-pipe", f"--user-data-dir={profile}",
         f"--blink-settings=defaultFontSize={font}"],
        pass_fds=(its_in, its_out), start_new_session=True, stderr=subprocess.DEVNULL)
    os.close(its_in)
    os.close(its_out)
    try:
        yield Tab(requests, replies)
    finally:
        os.killpg(browser.pid, signal.SIGKILL)
        browser.wait()
