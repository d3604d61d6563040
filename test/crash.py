#!/usr/bin/env python3
"""Kills a real Chromium in the middle of a game, which a page test can't do, and opens it again."""
import contextlib, functools, http.server, json, os, shutil, signal, subprocess, sys, tempfile
import threading, time

CHROMIUM = os.environ.get("CHROME_PATH") or os.environ.get("CHROME") or next(
    filter(None, map(shutil.which, ["chromium", "chromium-browser", "google-chrome"])), None)

# Chromium first writes a site's texts to disk after five seconds, and then about once a minute.
FIRST_FLUSH = 6


class Site(http.server.SimpleHTTPRequestHandler):
    def log_message(self, *_):
        pass


class Tab:
    """Speaks the DevTools protocol to a browser's one tab."""

    def __init__(self, requests, replies):
        self.requests, self.replies = requests, replies
        self.unread, self.count, self.session = b"", 0, {}
        target = self.call("Target.createTarget", url="about:blank")
        self.session = self.call("Target.attachToTarget", flatten=True, **target)

    def call(self, method, **params):
        self.count += 1
        request = {"id": self.count, "method": method, "params": params, **self.session}
        os.write(self.requests, json.dumps(request).encode() + b"\0")
        while True:
            while b"\0" not in self.unread:
                self.unread += os.read(self.replies, 1 << 16) or sys.exit("Chromium has gone")
            message, self.unread = self.unread.split(b"\0", 1)
            if (reply := json.loads(message)).get("id") == self.count:
                return reply["result"]

    def run(self, script):
        result = self.call("Runtime.evaluate", expression=script, returnByValue=True)
        assert "exceptionDetails" not in result, result
        return result["result"].get("value")

    def texts(self, selector):
        return self.run(f"[...document.querySelectorAll({selector!r})].map(it => it.textContent)")

    def expect(self, selector, texts):
        deadline = time.monotonic() + 15
        while (shown := self.texts(selector)) != texts:
            assert time.monotonic() < deadline, f"{selector} shows {shown}, and not {texts}"
            time.sleep(0.05)

    def click(self, selector):
        self.run(f"document.querySelector({selector!r}).click()")

    def open_game(self):
        self.run("document.body?.replaceChildren()")
        self.call("Page.navigate", url=address)
        self.expect(".start", ["Start the ride"])

    def pass_ride(self):
        while not self.texts(".start.ready"):
            self.click(".tools > :last-child")
        self.click(".start")

    def expect_tally(self, tally):
        self.click("[aria-label='All rides']")
        self.expect(".tally", [tally])
        self.click("[aria-label='Close']")


@contextlib.contextmanager
def killed_afterward(profile):
    """Gives a tab in a browser that's killed two seconds after the block's last step."""
    (its_in, requests), (replies, its_out) = os.pipe(), os.pipe()
    browser = subprocess.Popen(
        ["bash", "-c", f'exec "$@" 3<&{its_in} 4>&{its_out}', "-", CHROMIUM, "--headless",
         "--no-sandbox", "--remote-debugging-pipe", f"--user-data-dir={profile}"],
        pass_fds=(its_in, its_out), start_new_session=True, stderr=subprocess.DEVNULL)
    os.close(its_in)
    os.close(its_out)
    try:
        yield Tab(requests, replies)
        time.sleep(2)
    finally:
        os.killpg(browser.pid, signal.SIGKILL)
        browser.wait()


def three_passes_outlast_a_crash(profile):
    with killed_afterward(profile) as tab:
        tab.open_game()
        tab.pass_ride()
        time.sleep(FIRST_FLUSH)
        for _ in range(2):
            tab.click(".ticket button")
            tab.pass_ride()

    with killed_afterward(profile) as tab:
        tab.open_game()
        tab.expect(".brief .eyebrow, .queue h3", ["Ride 3 · Passed", "All aboard"])
        tab.expect(".reading", ["Closed", "Closed"])
        tab.expect_tally("3 rides passed")


# The disk has only the game that an earlier version saved, so the page opens on that each time.
def an_earlier_game_undoes_no_later_play(profile):
    records = [{"ride": 1, "has_passed": True}, {"ride": 3, "has_passed": True}]
    earlier = json.dumps({"last_ride": 3, "records": records})
    with killed_afterward(profile) as tab:
        tab.open_game()
        tab.run(f"localStorage['sea-carousel'] = {earlier!r}")
        time.sleep(FIRST_FLUSH)
        tab.open_game()
        tab.expect(".brief .eyebrow", ["Ride 3 · Passed"])
        tab.pass_ride()
        tab.click(".ticket button")
        tab.pass_ride()

    for _ in range(2):
        with killed_afterward(profile) as tab:
            tab.open_game()
            tab.expect(".brief .eyebrow, .queue h3", ["Ride 4 · Passed", "All aboard"])
            tab.expect_tally("3 rides passed")


def gold_and_help_outlast_a_crash(profile):
    with killed_afterward(profile) as tab:
        tab.open_game()
        tab.click("[aria-label='All rides']")
        tab.click("[aria-label^='Ride 3:']")
        time.sleep(FIRST_FLUSH)
        for turn in ["top deck clockwise"] * 3 + ["middle deck counterclockwise"] * 4:
            tab.click(f"[aria-label='Turn the {turn}']")
        tab.click(".start")
        tab.expect(".ticket .award", ["gold star"])
        tab.click(".tools > :nth-child(3)")  # Reset
        tab.pass_ride()
        tab.expect(".ticket .award", ["silver star"])
        tab.expect_tally("1 ride passed, 1 gold")

    with killed_afterward(profile) as tab:
        tab.open_game()
        tab.expect(".helped", ["Helped. Reset to try for gold."])
        tab.expect_tally("1 ride passed, 1 gold")


if not CHROMIUM:
    sys.exit("Chromium wasn't found on PATH, or by CHROME_PATH")

server = http.server.ThreadingHTTPServer(
    ("127.0.0.1", 0), functools.partial(Site, directory=os.environ["SITE"]))
threading.Thread(target=server.serve_forever, daemon=True).start()
address = f"http://127.0.0.1:{server.server_port}/"

for case in [three_passes_outlast_a_crash, an_earlier_game_undoes_no_later_play,
             gold_and_help_outlast_a_crash]:
    with tempfile.TemporaryDirectory(ignore_cleanup_errors=True) as folder:
        case(folder)
