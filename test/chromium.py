"""Opens the built site in Chromium, with the browser's settings that a page test can't change."""
import contextlib
import functools
import http.server
import json
import os
import shutil
import subprocess
import tempfile
import threading
import time

# The page's clock runs fast, which doesn't change where she goes.
HURRY = """{
  const request = requestAnimationFrame;
  window.requestAnimationFrame = callback => request(now => callback(now * 20));
}"""
KEYS = {"Arms": "a", "Waist": "w", "Knees": "k", "Hitch": "h", "Slipknot": "s"}


class Tab:
    def __init__(self, browser, address):
        self.browser, self.address = browser, address
        self.calls, self.unread, self.session = 0, b"", {}
        target = self.call("Target.createTarget", url="about:blank")
        self.session = self.call("Target.attachToTarget", flatten=True, **target)
        self.call("Page.enable")
        self.call("Page.addScriptToEvaluateOnNewDocument", source=HURRY)

    def call(self, method, **params):
        """Sends one command of the DevTools protocol, and waits for its answer."""
        self.calls += 1
        request = {"id": self.calls, "method": method, "params": params, **self.session}
        self.browser.stdin.write(json.dumps(request).encode() + b"\0")
        self.browser.stdin.flush()
        while True:
            while b"\0" not in self.unread:
                more = self.browser.stdout.read1()
                assert more, "Chromium has stopped"
                self.unread += more
            text, self.unread = self.unread.split(b"\0", 1)
            reply = json.loads(text)
            if reply.get("id") == self.calls:
                assert "error" not in reply, reply
                return reply["result"]

    def run(self, script):
        reply = self.call(
            "Runtime.evaluate", expression=script, returnByValue=True, awaitPromise=True
        )
        assert "exceptionDetails" not in reply, reply
        return reply["result"].get("value")

    def texts(self, selector):
        return self.run(f"[...document.querySelectorAll({selector!r})].map(it => it.textContent)")

    def wait_for(self, selector):
        """Waits until there's a match, and the page has stopped moving."""
        deadline = time.monotonic() + 60
        while not self.texts(selector):
            assert time.monotonic() < deadline, f"{selector} never came"
            time.sleep(0.02)
        self.run("""(async () => {
          for (let i = 0; i < 3; i++) await new Promise(requestAnimationFrame);
          await Promise.allSettled(document.getAnimations().map(it => it.finished));
        })()""")

    def resize(self, width, height):
        self.call(
            "Emulation.setDeviceMetricsOverride",
            width=width, height=height, deviceScaleFactor=1, mobile=True,
        )

    def visit(self):
        self.call("Page.navigate", url=self.address)
        self.wait_for(".stage")

    def press(self, keys):
        for key in keys:
            for kind in ["keyDown", "keyUp"]:
                self.call("Input.dispatchKeyEvent", type=kind, key=key)

    def perform(self, wraps, pull):
        """Takes off what she's wearing, winds these on, lets her go, and waits for the review."""
        self.press("u" * len(self.texts(".cue")))
        self.press(KEYS[wrap] for wrap in wraps.split())
        self.run(f"""{{
          const slider = document.getElementById("pull");
          slider.value = {pull};
          slider.dispatchEvent(new Event("input", {{ bubbles: true }}));
        }}""")
        self.press("g")
        self.wait_for(".review")


class QuietFiles(http.server.SimpleHTTPRequestHandler):
    def log_message(self, *_):
        pass


@contextlib.contextmanager
def open_tab(font_size=16):
    program = os.environ.get("CHROME_PATH") or os.environ.get("CHROME") or shutil.which("chromium")
    assert program, "Chromium has to be on the PATH, or named by CHROME_PATH"
    files = functools.partial(QuietFiles, directory=os.environ["SITE"])
    server = http.server.ThreadingHTTPServer(("127.0.0.1", 0), files)
    threading.Thread(target=server.serve_forever, daemon=True).start()
    with tempfile.TemporaryDirectory(ignore_cleanup_errors=True) as profile:
        # Chromium takes commands on descriptor 3 and answers on 4. Its sandbox won't run as root.
        browser = subprocess.Popen(
            [
                "sh", "-c", 'exec "$@" 3<&0 4>&1 </dev/null >/dev/null 2>&1', "sh", program,
                "--headless", "--no-sandbox", "--remote-debugging-pipe",
                "--disable-background-networking", f"--user-data-dir={profile}",
                f"--blink-settings=defaultFontSize={font_size}",
            ],
            stdin=subprocess.PIPE,
            stdout=subprocess.PIPE,
        )
        try:
            yield Tab(browser, f"http://127.0.0.1:{server.server_port}")
        finally:
            browser.terminate()
            browser.wait()
