"""Serves the built site and opens it in Chromium, for what a page test can't do to a page."""
import functools
import http.server
import json
import os
import shutil
import subprocess
import sys
import tempfile
import threading
import time


class Handler(http.server.SimpleHTTPRequestHandler):
    def do_GET(self):
        if not self.server.page.is_dropped(self.path):
            super().do_GET()

    def end_headers(self):
        self.send_header("Cache-Control", "no-store")
        super().end_headers()

    def log_message(self, *_):
        pass


class Page:
    """A request gets no reply if `is_dropped` is true of its path."""

    def __init__(self, is_dropped=lambda path: False):
        self.is_dropped = is_dropped

    def __enter__(self):
        handler = functools.partial(Handler, directory=os.environ["SITE"])
        self.server = http.server.ThreadingHTTPServer(("127.0.0.1", 0), handler)
        self.server.page = self
        threading.Thread(target=self.server.serve_forever, daemon=True).start()

        # Chromium reads its commands from descriptor 3, and replies on 4.
        self.profile = tempfile.mkdtemp()
        flags = ["--headless", "--remote-debugging-pipe", f"--user-data-dir={self.profile}"]
        if os.environ.get("STET_NO_BROWSER_SANDBOX"):
            flags.append("--no-sandbox")
        program = os.environ.get("CHROME_PATH", "chromium")
        self.chromium = subprocess.Popen(
            ["sh", "-c", 'exec "$@" 3<&0 4>&1 >/dev/null 2>&1', "sh", program, *flags],
            stdin=subprocess.PIPE,
            stdout=subprocess.PIPE,
        )
        self.unread, self.calls, self.session = b"", 0, {}
        url = f"http://127.0.0.1:{self.server.server_port}/"
        target = self.call("Target.createTarget", url=url, width=1280, height=900, newWindow=True)
        self.session = self.call("Target.attachToTarget", flatten=True, **target)
        return self

    def __exit__(self, *_):
        self.chromium.stdin.close()
        self.chromium.wait(30)
        self.server.shutdown()
        shutil.rmtree(self.profile, ignore_errors=True)

    def call(self, method, **params):
        self.calls += 1
        command = {"id": self.calls, "method": method, "params": params, **self.session}
        self.chromium.stdin.write(json.dumps(command).encode() + b"\0")
        self.chromium.stdin.flush()
        while True:
            while b"\0" not in self.unread:
                self.unread += self.chromium.stdout.read1() or sys.exit("Chromium has gone.")
            message, self.unread = self.unread.split(b"\0", 1)
            reply = json.loads(message)
            if reply.get("id") == self.calls:
                return reply.get("result", {})

    def value(self, expression):
        reply = self.call(
            "Runtime.evaluate", expression=expression, returnByValue=True, awaitPromise=True
        )
        return reply.get("result", {}).get("value")

    def wait_for(self, selector, seconds=20):
        deadline = time.monotonic() + seconds
        while not self.value(f"document.querySelector({json.dumps(selector)}) != null"):
            if time.monotonic() > deadline:
                sys.exit(f"The page never showed {selector}")
            time.sleep(0.05)

    def click(self, label):
        self.value(
            "[...document.querySelectorAll('button')]"
            f".find(it => (it.ariaLabel ?? it.innerText) == {json.dumps(label)}).click()"
        )
