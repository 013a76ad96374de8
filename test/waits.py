#!/usr/bin/env python3
"""Times the built page in Chromium, since a page test's clock stands still while a thicket grows.

For each FIELD:SEED:NUMBER, it walks into that thicket and then reloads. Both have to be ready
within 3 seconds. It also checks that a key from a wait doesn't count late.
SITE names the built site's folder.
"""
import contextlib
import functools
import http.server
import itertools
import json
import os
import shutil
import statistics
import subprocess
import sys
import tempfile
import threading
import time

MOST_SECONDS = 3.0
WINDOWS = {"tall": (390, 800), "wide": (1280, 800)}
HARD_THICKETS = ["tall:7:5", "tall:17:10", "tall:19:10", "tall:23:7", "tall:49:5", "wide:39:5"]


class Site(http.server.SimpleHTTPRequestHandler):
    def log_message(self, *_):
        pass


class Tab:
    """A tab of a Chromium that speaks the DevTools protocol over its standard input and output."""

    def __init__(self, chromium, address):
        self.chromium, self.address = chromium, address
        self.ids, self.unread, self.session = itertools.count(1), b"", {}
        target = self.call("Target.createTarget", url="about:blank")
        self.session = self.call("Target.attachToTarget", flatten=True, **target)

    def send(self, method, **params):
        message = {"id": next(self.ids), "method": method, "params": params, **self.session}
        self.chromium.stdin.write(json.dumps(message).encode() + b"\0")
        return message["id"]

    def call(self, method, **params):
        """Returns none if the call fails, as it may between two pages."""
        sent = self.send(method, **params)
        while True:
            while b"\0" not in self.unread:
                self.unread += self.chromium.stdout.read(65536) or sys.exit("Chromium has gone.")
            text, self.unread = self.unread.split(b"\0", 1)
            reply = json.loads(text)
            if reply.get("id") == sent:
                return reply.get("result")

    def run(self, script):
        reply = self.call("Runtime.evaluate", expression=script, awaitPromise=True)
        return reply and reply["result"].get("value")

    def wait_for(self, words):
        """Waits until the page has these words, and has painted a frame since."""
        give_up = time.monotonic() + 60
        while not self.run(f"!window.isLeaving && document.body?.innerText.includes('{words}')"):
            if time.monotonic() > give_up:
                sys.exit(f"The page never said {words!r}.")
            time.sleep(0.02)
        self.run("new Promise(done => requestAnimationFrame(() => requestAnimationFrame(done)))")

    def open(self, field, seed, number, finds):
        width, height = WINDOWS[field]
        self.call(
            "Emulation.setDeviceMetricsOverride",
            width=width, height=height, deviceScaleFactor=1, mobile=False,
        )
        page = {
            "plan": {"seed": seed, "number": number, "field": field},
            "finds": [{"perch": perch, "seen_from": {}} for perch in range(finds)],
        }
        self.call("Page.navigate", url=self.address + "leaf.svg")
        self.run(f"localStorage.journal = '{json.dumps({'current': page})}'")
        self.call("Page.navigate", url=self.address)

    def seconds_to_thicket(self, script):
        start = time.monotonic()
        self.run(script)
        self.wait_for("still hiding")
        return time.monotonic() - start


@contextlib.contextmanager
def open_tab():
    program = os.environ.get("CHROME_PATH") or shutil.which("chromium") or sys.exit("No Chromium.")
    handler = functools.partial(Site, directory=os.environ["SITE"])
    server = http.server.ThreadingHTTPServer(("127.0.0.1", 0), handler)
    threading.Thread(target=server.serve_forever, daemon=True).start()
    with tempfile.TemporaryDirectory(ignore_cleanup_errors=True) as profile:
        flags = ["--headless", "--no-sandbox", "--disable-gpu", "--force-prefers-reduced-motion"]
        flags += ["--remote-debugging-pipe", f"--user-data-dir={profile}"]
        with subprocess.Popen(
            ["sh", "-c", 'exec "$@" 3<&0 4>&1 >/dev/null 2>&1', "sh", program, *flags],
            stdin=subprocess.PIPE, stdout=subprocess.PIPE, bufsize=0,
        ) as chromium:
            try:
                yield Tab(chromium, f"http://127.0.0.1:{server.server_port}/")
            finally:
                chromium.terminate()


def time_waits(tab, thicket):
    field, seed, number = thicket.split(":")
    tab.open(field, int(seed), int(number) - 1, finds=6)
    tab.wait_for("Walk deeper")
    walking_in = tab.seconds_to_thicket("document.querySelector('.farewell button').click()")
    reloading = tab.seconds_to_thicket("window.isLeaving = true; location.reload()")
    print(f"{thicket} takes {walking_in:.2f} s to walk into, and {reloading:.2f} s to reload")
    return walking_in, reloading


def check_late_key(tab):
    """A busy page may hear of a key after the wait that it was pressed in."""
    tab.open("tall", 7, 5, finds=0)
    key = "new KeyboardEvent('keydown', {key: 'h', bubbles: true})"
    tab.wait_for("Pushing on through the leaves")
    tab.run(f"window.earlyKey = {key}")
    tab.wait_for("6 still hiding")
    for event, advice in [("earlyKey", "Drag to lean"), (key, "One hooded mantis")]:
        tab.run(f"document.querySelector('main').dispatchEvent({event})")
        time.sleep(0.5)
        said = tab.run("document.querySelector('.advice').innerText")
        if not said.startswith(advice):
            sys.exit(f"After H, the page should say {advice!r}, but says {said!r}.")


def main():
    with open_tab() as tab:
        check_late_key(tab)
        waits = [time_waits(tab, thicket) for thicket in sys.argv[1:] or HARD_THICKETS]
    for name, seconds in zip(["Walking in", "Reloading"], zip(*waits)):
        print(f"{name}: usually {statistics.median(seconds):.2f} s, at worst {max(seconds):.2f} s")
    too_slow = sum(max(pair) > MOST_SECONDS for pair in waits)
    if too_slow:
        sys.exit(f"{too_slow} of {len(waits)} thickets took over {MOST_SECONDS} s.")


if __name__ == "__main__":
    main()
