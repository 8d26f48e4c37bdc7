"""Drives a real Chromium, for the scripts beside this file."""
import contextlib
import functools
import http.server
import json
import os
import signal
import subprocess
import sys
import tempfile
import threading
import time

CHROMIUM = os.environ.get("CHROME_PATH") or os.environ.get("CHROME") or "chromium"
SAVE_KEY = "stet-account/:unsent/both-towers"

# This is a function in JavaScript, which takes a button's whole label.
FIND_BUTTON = """label => [...document.querySelectorAll("button")]
  .find(it => (it.ariaLabel ?? it.textContent).trim() == label)"""


class QuietHandler(http.server.SimpleHTTPRequestHandler):
    def log_message(self, *_):
        pass


class Tab:
    """Speaks the DevTools protocol over a browser's two pipes."""

    def __init__(self, browser, address):
        self.browser, self.unread, self.last_id, self.session = browser, b"", 0, {}
        target = self.call("Target.createTarget", url=address)["targetId"]
        self.session = self.call("Target.attachToTarget", targetId=target, flatten=True)

    def call(self, method, **params):
        self.last_id += 1
        request = {"id": self.last_id, "method": method, "params": params, **self.session}
        self.browser.stdin.write(json.dumps(request).encode() + b"\0")
        while True:
            while b"\0" not in self.unread:
                self.unread += self.browser.stdout.read(65536) or sys.exit("Chromium has gone.")
            line, self.unread = self.unread.split(b"\0", 1)
            reply = json.loads(line)
            if reply.get("id") == self.last_id:
                return reply.get("result", {})

    def evaluate(self, script):
        """Returns the script's value, and waits for it if it's a promise."""
        reply = self.call(
            "Runtime.evaluate", expression=script, awaitPromise=True, returnByValue=True
        )
        if "exceptionDetails" in reply:
            sys.exit(f"{script} failed: {reply}")
        return reply["result"].get("value")

    def wait_for(self, script, complaint):
        deadline = time.monotonic() + 20
        while not self.call("Runtime.evaluate", expression=script).get("result", {}).get("value"):
            if time.monotonic() > deadline:
                sys.exit(complaint)
            time.sleep(0.1)

    def open_save(self, text):
        """Loads the page afresh, with this as its save."""
        is_open = "!window.is_stale && !!document.querySelector('.desk')"
        self.wait_for(is_open, "The page didn't open.")
        self.evaluate(f"localStorage[{json.dumps(SAVE_KEY)}] = {json.dumps(text)}; is_stale = true")
        self.call("Page.reload")
        self.wait_for(is_open, "The page didn't open again.")

    def click(self, label):
        self.wait_for(f"(it => it && (it.click(), true))({button(label)})", f"No {label} button.")


def button(label):
    return f"({FIND_BUTTON})({json.dumps(label)})"


@contextlib.contextmanager
def open_until_killed(profile, address):
    # Chromium takes its commands on descriptor 3, and answers on 4.
    browser = subprocess.Popen(
        ["sh", "-c", 'exec "$@" 3<&0 4>&1 >/dev/null 2>&1', "sh", CHROMIUM, "--headless",
         "--no-sandbox", "--remote-debugging-pipe", f"--user-data-dir={profile}", "about:blank"],
        stdin=subprocess.PIPE, stdout=subprocess.PIPE, bufsize=0, start_new_session=True,
    )
    try:
        yield Tab(browser, address)
    finally:
        os.killpg(browser.pid, signal.SIGKILL)
        browser.wait()


def serve_site():
    """Returns the built site's address."""
    handler = functools.partial(QuietHandler, directory=os.environ["SITE"])
    server = http.server.ThreadingHTTPServer(("127.0.0.1", 0), handler)
    threading.Thread(target=server.serve_forever, daemon=True).start()
    return f"http://127.0.0.1:{server.server_port}/"


@contextlib.contextmanager
def new_browser():
    """Gives a function that opens the built page, with what the last call left on disk."""
    with tempfile.TemporaryDirectory(ignore_cleanup_errors=True) as profile:
        yield functools.partial(open_until_killed, profile, serve_site())


@contextlib.contextmanager
def open_page():
    with new_browser() as start, start() as tab:
        yield tab
