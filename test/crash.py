#!/usr/bin/env python3
"""Tries what no page test can: killing Chromium, and the moment before the backup is read."""
import functools
import http.server
import json
import os
import shutil
import signal
import subprocess
import sys
import tempfile
import threading
import time

CHROME = os.environ.get("CHROME_PATH") or shutil.which("chromium") or shutil.which("google-chrome")


class Browser:
    """One tab of a headless Chromium, driven over a pipe by the DevTools protocol."""

    def __init__(self, profile):
        self.process = subprocess.Popen(
            ["sh", "-c", 'exec "$@" 3<&0 4>&1 >/dev/null 2>&1', "sh", CHROME, "--headless",
             "--no-sandbox", "--remote-debugging-pipe", f"--user-data-dir={profile}"],
            stdin=subprocess.PIPE, stdout=subprocess.PIPE, start_new_session=True)
        self.session = None
        self.calls = 0

    def __enter__(self):
        tab = self.call("Target.createTarget", url="about:blank")
        self.session = self.call("Target.attachToTarget", flatten=True, **tab)["sessionId"]
        return self

    def __exit__(self, *_):
        os.killpg(self.process.pid, signal.SIGKILL)
        self.process.wait()

    def call(self, method, **params):
        self.calls += 1
        request = {"id": self.calls, "method": method, "params": params}
        if self.session:
            request["sessionId"] = self.session
        self.process.stdin.write(json.dumps(request).encode() + b"\0")
        self.process.stdin.flush()
        while True:
            message = json.loads(b"".join(iter(self.next_byte, b"\0")))
            if message.get("id") == self.calls:
                return message.get("result", {})

    def next_byte(self):
        return self.process.stdout.read(1) or sys.exit("Chromium has stopped")

    def run(self, code):
        reply = self.call("Runtime.evaluate", expression=code, userGesture=True)
        return reply.get("result", {}).get("value")

    def wait_for(self, code):
        deadline = time.monotonic() + 30
        while not self.run(code):
            if time.monotonic() > deadline:
                sys.exit(f"never true: {code}\n{self.run('document.body.innerText')}")
            time.sleep(0.05)

    def visit(self, url, first=""):
        """Opens the page, and runs the JavaScript in `first` ahead of the page's own."""
        self.call("Page.enable")
        self.call("Page.addScriptToEvaluateOnNewDocument", source=first)
        self.call("Page.navigate", url=url)

    def press(self, label):
        self.wait_for(pressing(label))

    def expect(self, *texts):
        for text in texts:
            self.wait_for(f"document.body.innerText.includes({json.dumps(text)})")


def pressing(label, window="window"):
    """JavaScript that presses a button, and says whether it was there."""
    return f"""[...{window}.document.querySelectorAll("button")]
        .filter(button => (button.ariaLabel ?? button.innerText) == {json.dumps(label)})
        .map(button => button.click()).length > 0"""


class Site(http.server.SimpleHTTPRequestHandler):
    def log_message(self, *_):
        pass


def a_crash_loses_nothing(url, profile):
    older_save = json.dumps({
        "round": {"species": "submersa", "specimen": {"tests": ["thin_slice"]}},
        "egg_number": 7,
        "collection": ["ossea"],
    })

    with Browser(profile) as browser:
        browser.visit(url)
        browser.expect("Egg no. 1")
        browser.run(f"localStorage.journal = {json.dumps(older_save)}; location.reload()")
        browser.expect("Egg no. 7", "ivory", "Collected: 1")

        # Chromium writes out its first change after five seconds, and then waits a minute.
        time.sleep(7)
        browser.press("Slice deeply")
        browser.press("Name it Drowned Bride")
        time.sleep(5)

    with Browser(profile) as browser:
        # This presses in the very moment that the page draws the button, if it ever does.
        browser.visit(url, first=f"""
            new MutationObserver(() => window.wasPressed ||= {pressing("Stain it")})
                .observe(document, {{ childList: true, subtree: true }})""")
        browser.expect("Egg no. 7", "Identified beyond doubt!", "Collected: 2")
        assert not browser.run("window.wasPressed"), "the older egg was offered for testing"

        browser.press("Find another egg")
        browser.expect("Egg no. 8", "Spoiled by the")
        weather = browser.run("document.querySelector('.weather').textContent")
        time.sleep(3)

    with Browser(profile) as browser:
        browser.visit(url)
        browser.expect("Egg no. 8", weather, "Weather marks: 2 of 192")


def tabs_that_press_at_once_keep_one_game(url, profile):
    with Browser(profile) as browser:
        browser.visit(url)
        browser.press("Wait till dark")
        browser.run("window.other = open(location.href)")
        browser.wait_for("other.document.body.innerText.includes('4 portions to spare')")
        time.sleep(7)
        browser.run(pressing("Stain it") + ";" + pressing("Slice deeply", window="other"))
        time.sleep(5)
        assert browser.run("other.document.body.innerText.includes('3 portions to spare')")

    with Browser(profile) as browser:
        browser.visit(url)
        browser.expect("3 portions to spare", "Spoiled by the dye")


def play_goes_on_without_a_backup(url, profile):
    with Browser(profile) as browser:
        browser.visit(url, first="indexedDB.open = () => { throw new DOMException('refused') }")
        browser.press("Warm it")
        browser.expect("4 portions to spare", "Your game couldn't be backed up")


def a_reload_keeps_its_place(url, profile):
    with Browser(profile) as browser:
        browser.visit(url)
        browser.expect("Egg no. 1")
        browser.run("scrollTo(0, 500); window.isOld = true")
        time.sleep(1)
        browser.call("Page.reload")
        browser.wait_for("!window.isOld && document.querySelector('main') && scrollY == 500")


def main():
    if not CHROME:
        with open(os.environ["SKIP_FILE"], "w") as reason:
            reason.write("Chromium wasn't found")
        return

    site = functools.partial(Site, directory=os.environ["SITE"])
    server = http.server.ThreadingHTTPServer(("127.0.0.1", 0), site)
    threading.Thread(target=server.serve_forever, daemon=True).start()
    for check in [a_crash_loses_nothing, tabs_that_press_at_once_keep_one_game,
                  play_goes_on_without_a_backup, a_reload_keeps_its_place]:
        with tempfile.TemporaryDirectory(ignore_cleanup_errors=True) as profile:
            check(f"http://127.0.0.1:{server.server_port}/", profile)


if __name__ == "__main__":
    main()
