"""Plays the built site in a Chromium that has its usual back/forward cache and autoplay rule.

The page tests have neither. First Ford's diagram is in site/src/first_ford.tests.
"""
import contextlib
import functools
import http.server
import json
import os
import shutil
import signal
import sys
import tempfile
import threading
import time

QUICKEST = [16, 7, 11, 5, 13, 12, 18, 12, 20, 19, 21, 15]


class QuietHandler(http.server.SimpleHTTPRequestHandler):
    def log_message(self, *_):
        pass


class Browser:
    def __init__(self, program, profile, site):
        self.site = site
        self.calls = 0
        (its_input, requests), (replies, its_output) = os.pipe(), os.pipe()

        # Chromium won't start as root with its sandbox on, and containers often run tests as root.
        # It's only given this project's own site, on the loopback address, in a throwaway profile.
        flags = [
            "--headless", "--no-sandbox", "--remote-debugging-pipe", f"--user-data-dir={profile}",
            "--disable-background-networking", "--disable-component-update", "--no-first-run",
            "--autoplay-policy=document-user-activation-required",
        ]

        # Chromium takes the DevTools protocol on descriptor 3, and answers on 4.
        self.process = os.posix_spawn(program, [program, *flags], os.environ, file_actions=[
            (os.POSIX_SPAWN_DUP2, its_input, 3),
            (os.POSIX_SPAWN_DUP2, its_output, 4),
            (os.POSIX_SPAWN_OPEN, 2, os.devnull, os.O_WRONLY, 0),
        ])
        os.close(its_input)
        os.close(its_output)
        self.requests, self.replies = open(requests, "wb"), open(replies, "rb")

    def send(self, method, session=None, **params):
        self.calls += 1
        request = {"id": self.calls, "method": method, "params": params}
        if session:
            request["sessionId"] = session
        self.requests.write(json.dumps(request).encode() + b"\0")
        self.requests.flush()

    def call(self, method, session=None, **params):
        self.send(method, session, **params)
        while True:
            text = bytearray()
            while (byte := self.replies.read(1)) != b"\0":
                if not byte:
                    raise EOFError("Chromium has gone")
                text += byte
            reply = json.loads(text)
            if reply.get("id") == self.calls:
                return reply.get("result", {})

    def close(self):
        self.requests.close()
        os.waitpid(self.process, 0)


class Tab:
    """A phone's tab. `script` runs in each page before the page's own."""

    def __init__(self, browser, size=(390, 844), script=""):
        self.browser = browser
        target = browser.call("Target.createTarget", url="about:blank")["targetId"]
        self.session = browser.call("Target.attachToTarget", targetId=target, flatten=True)["sessionId"]
        self.call("Page.enable")
        self.call("Page.addScriptToEvaluateOnNewDocument", source=script)
        self.call("Emulation.setTouchEmulationEnabled", enabled=True)
        self.call(
            "Emulation.setDeviceMetricsOverride",
            width=size[0], height=size[1], deviceScaleFactor=1, mobile=True,
        )

    def call(self, method, **params):
        return self.browser.call(method, self.session, **params)

    def ask(self, expression):
        reply = self.call("Runtime.evaluate", expression=expression, returnByValue=True)
        return reply.get("result", {}).get("value")

    def expect(self, expression, wanted):
        """Waits for the page to give this answer."""
        deadline = time.monotonic() + 20
        while (found := self.ask(expression)) != wanted:
            assert time.monotonic() < deadline, f"{expression} is {found!r}, not {wanted!r}"
            time.sleep(0.05)

    def expect_text(self, selector, wanted):
        self.expect(f"document.querySelector({selector!r})?.textContent.trim()", wanted)

    def visit(self, slug, title):
        self.call("Page.navigate", url=f"{self.browser.site}/?map={slug}")
        self.expect_text("#map-title", title)

    def middle(self, selector):
        self.expect(f"document.querySelector({selector!r}) !== null", True)
        box = self.ask(f"document.querySelector({selector!r}).getBoundingClientRect().toJSON()")
        return {"x": box["x"] + box["width"] / 2, "y": box["y"] + box["height"] / 2}

    def touch(self, kind, selector=None):
        points = [self.middle(selector)] if selector else []
        self.call("Input.dispatchTouchEvent", type=kind, touchPoints=points)

    def tap(self, selector):
        # On a busy machine, waiting for a reply would turn the tap into a held finger.
        points = [self.middle(selector)]
        self.browser.send("Input.dispatchTouchEvent", self.session, type="touchStart", touchPoints=points)
        self.touch("touchEnd")


def spot(number):
    return f"#spot-{number} .target"


@contextlib.contextmanager
def open_browser():
    names = [os.environ.get("CHROME"), os.environ.get("CHROME_PATH"), "chromium", "google-chrome"]
    program = next(filter(None, (shutil.which(name) for name in names if name)), None)
    if not program:
        with open(os.environ["SKIP_FILE"], "w") as reason:
            reason.write("Chromium isn't installed.")
        sys.exit(0)

    # Chromium ends when its pipe closes, so this stops both it and the server if either hangs.
    signal.alarm(240)
    handler = functools.partial(QuietHandler, directory=os.environ["SITE"])
    server = http.server.ThreadingHTTPServer(("127.0.0.1", 0), handler)
    threading.Thread(target=server.serve_forever, daemon=True).start()
    with tempfile.TemporaryDirectory(ignore_cleanup_errors=True) as profile:
        with contextlib.closing(Browser(program, profile, f"http://127.0.0.1:{server.server_port}")) as browser:
            yield browser
