"""Drives the built site in a real Chromium, for the scripts in this folder."""
import contextlib
import functools
import http.server
import json
import os
import shutil
import signal
import subprocess
import sys
import tempfile
import threading
import time
from concurrent.futures import ThreadPoolExecutor

CHROME = os.environ.get("CHROME_PATH") or shutil.which("chromium") or shutil.which("google-chrome")


class Browser:
    """One tab of a headless Chromium, driven over a pipe by the DevTools protocol."""

    def __init__(self, profile):
        self.process = subprocess.Popen(
            ["sh", "-c", 'exec "$@" 3<&0 4>&1 >/dev/null 2>&1', "sh", CHROME, "--headless",
             "--no-sandbox", "--remote-debugging-pipe", f"--user-data-dir={profile}"],
            stdin=subprocess.PIPE, stdout=subprocess.PIPE, start_new_session=True)
        self.session = None
        self.calls = 0

    def __enter__(self):
        tab = self.call("Target.createTarget", url="about:blank")
        self.session = self.call("Target.attachToTarget", flatten=True, **tab)["sessionId"]
        return self

    def __exit__(self, *_):
        with contextlib.suppress(ProcessLookupError):
            os.killpg(self.process.pid, signal.SIGKILL)
        self.process.wait()

    def close(self):
        """Quits as a person would, so that the save is written out. Otherwise it's killed."""
        self.session = None
        self.send("Browser.close")
        self.process.communicate(timeout=30)

    def send(self, method, **params):
        self.calls += 1
        request = {"id": self.calls, "method": method, "params": params}
        if self.session:
            request["sessionId"] = self.session
        self.process.stdin.write(json.dumps(request).encode() + b"\0")
        self.process.stdin.flush()

    def call(self, method, **params):
        self.send(method, **params)
        while True:
            message = json.loads(b"".join(iter(self.next_byte, b"\0")))
            if message.get("id") == self.calls:
                return message.get("result", {})

    def next_byte(self):
        return self.process.stdout.read(1) or sys.exit("Chromium has stopped")

    def run(self, code):
        reply = self.call("Runtime.evaluate", expression=code, userGesture=True)
        return reply.get("result", {}).get("value")

    def wait_for(self, code):
        deadline = time.monotonic() + 30
        while not self.run(code):
            if time.monotonic() > deadline:
                sys.exit(f"never true: {code}\n{self.run('document.body.innerText')}")
            time.sleep(0.05)

    def visit(self, url, first=""):
        """Opens the page, and runs the JavaScript in `first` ahead of the page's own."""
        self.call("Page.enable")
        self.call("Page.addScriptToEvaluateOnNewDocument", source=first)
        self.call("Page.navigate", url=url)

    def visit_with(self, url, save):
        """Opens the page with this text as its save."""
        self.visit(url, first=f"""
            if (!sessionStorage.isSet) localStorage.journal = {json.dumps(save)}
            sessionStorage.isSet = true""")

    def press(self, label):
        self.wait_for(pressing(label))

    def expect(self, *texts):
        for text in texts:
            self.wait_for(f"document.body.innerText.includes({json.dumps(text)})")


def pressing(label, window="window"):
    """JavaScript that presses a button, and says whether it was there."""
    return f"""[...{window}.document.querySelectorAll("button")]
        .filter(button => (button.ariaLabel ?? button.innerText) == {json.dumps(label)})
        .map(button => button.click()).length > 0"""


class Site(http.server.SimpleHTTPRequestHandler):
    def log_message(self, *_):
        pass


def run_checks(*checks, at_once=1):
    """Calls each check with the site's address and an empty folder for a browser's profile."""
    if not CHROME:
        with open(os.environ["SKIP_FILE"], "w") as reason:
            reason.write("Chromium wasn't found")
        return

    site = functools.partial(Site, directory=os.environ["SITE"])
    server = http.server.ThreadingHTTPServer(("127.0.0.1", 0), site)
    threading.Thread(target=server.serve_forever, daemon=True).start()

    def run(check):
        with tempfile.TemporaryDirectory(ignore_cleanup_errors=True) as profile:
            check(f"http://127.0.0.1:{server.server_port}/", profile)

    with ThreadPoolExecutor(at_once) as pool:
        list(pool.map(run, checks))
