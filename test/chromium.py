"""Plays the built page in Chromium, for what a page test can't do."""
import contextlib
import fcntl
import functools
import http.server
import json
import os
import shutil
import subprocess
import sys
import tempfile
import threading
import time

# Frames keep coming, but their clock moves only when it's told to. So a release falls on the same
# tick however slow the machine is.
CLOCK = """
  let now = 0
  const requestFrame = requestAnimationFrame
  window.requestAnimationFrame = callback => requestFrame(() => callback(now))
  window.nextFrame = () => new Promise(done => requestFrame(() => setTimeout(done)))
  window.passTicks = async (ticks, each) => {
    await nextFrame()
    for (; ticks > 0; ticks -= each) {
      now += Math.min(ticks, each) * 8.333334
      await nextFrame()
    }
  }
"""


def expect(seen, wanted):
    assert seen == wanted, f"expected {wanted!r}, but saw {seen!r}"


class Site(http.server.SimpleHTTPRequestHandler):
    def log_message(self, *_):
        pass


class Browser:
    def __init__(self, commands, replies, address):
        self.commands, self.replies, self.address = commands, replies, address
        self.unread, self.last_id = b"", 0

    def call(self, method, session=None, **params):
        self.last_id += 1
        message = {"id": self.last_id, "method": method, "params": params}
        if session:
            message["sessionId"] = session
        os.write(self.commands, json.dumps(message).encode() + b"\0")
        while True:
            while b"\0" not in self.unread:
                more = os.read(self.replies, 1 << 20)
                assert more, "Chromium has stopped"
                self.unread += more
            text, self.unread = self.unread.split(b"\0", 1)
            reply = json.loads(text)
            if reply.get("id") == self.last_id:
                assert "error" not in reply, reply
                return reply["result"]

    @contextlib.contextmanager
    def open_game(self, width, height, is_touch=False, is_phone=False, is_guided=False, script=""):
        """A first visit, so it's Lar. The guide would slow time, and is off unless `is_guided`."""
        context = self.call("Target.createBrowserContext")
        target = self.call("Target.createTarget", url="about:blank", **context)
        tab = Tab(self, self.call("Target.attachToTarget", flatten=True, **target)["sessionId"])
        tab.call("Page.enable")
        tab.resize(width, height, is_phone)
        tab.call("Emulation.setTouchEmulationEnabled", enabled=is_touch, maxTouchPoints=5)
        tab.call("Page.addScriptToEvaluateOnNewDocument", source=f"{{{CLOCK}}} {{{script}}}")
        tab.call("Page.navigate", url=self.address)
        tab.wait_until("document.activeElement?.id == 'stage'")
        if not is_guided:
            tab.press("g")
        yield tab
        self.call("Target.disposeBrowserContext", **context)


class Tab:
    def __init__(self, browser, session):
        self.browser, self.session = browser, session

    def call(self, method, **params):
        return self.browser.call(method, self.session, **params)

    def resize(self, width, height, is_phone=False):
        self.call("Emulation.setDeviceMetricsOverride",
                  width=width, height=height, deviceScaleFactor=1, mobile=is_phone)

    def run(self, code):
        reply = self.call("Runtime.evaluate",
                          expression=code, awaitPromise=True, returnByValue=True)
        assert "exceptionDetails" not in reply, reply
        return reply["result"].get("value")

    def wait_until(self, condition):
        deadline = time.monotonic() + 30
        while not self.run(f"Boolean({condition})"):
            assert time.monotonic() < deadline, f"it never came true that {condition}"
            time.sleep(0.05)

    def pass_ticks(self, ticks, each=11):
        """A frame takes `each` of them, and the forest would drop any more than 11."""
        self.run(f"passTicks({ticks}, {each})")

    def text(self, selector):
        return self.run(f"document.querySelector({selector!r}).textContent")

    def tally(self):
        return self.text(".roster p")

    def key(self, kind, key):
        self.call("Input.dispatchKeyEvent", type=kind, key=key,
                  windowsVirtualKeyCode=27 if key == "Escape" else ord(key.upper()))

    def press(self, key):
        self.key("keyDown", key)
        self.key("keyUp", key)
        self.pass_ticks(0)

    def release_at(self, releases):
        """Holds from now up to the last of these ticks, but for each of them."""
        for last, release in zip([0, *releases], releases):
            self.key("keyDown", " ")
            self.pass_ticks(release - last - 1)
            self.key("keyUp", " ")
            self.pass_ticks(1)

    def cross_lar(self, study_ticks=360):
        """Leaves the study open. By default it has had the time to be fully drawn."""
        self.release_at([136, 348])
        self.pass_ticks(150)
        self.run("document.querySelector('.reopen').click()")
        self.wait_until("document.querySelector('#plate')")
        self.pass_ticks(study_ticks, each=study_ticks)


@contextlib.contextmanager
def start_browser(*flags):
    program = os.environ.get("CHROME_PATH") or os.environ.get("CHROME") or shutil.which("chromium")
    if not program:
        sys.exit("This test needs Chromium.")
    handler = functools.partial(Site, directory=os.environ["SITE"])
    server = http.server.ThreadingHTTPServer(("127.0.0.1", 0), handler)
    threading.Thread(target=server.serve_forever, daemon=True).start()

    # Chromium reads commands from descriptor 3 and replies on 4, so the pipes start clear of those.
    (its_input, commands), (replies, its_output) = os.pipe(), os.pipe()
    ends = [fcntl.fcntl(end, fcntl.F_DUPFD, 10) for end in (its_input, its_output)]
    with tempfile.TemporaryDirectory(ignore_cleanup_errors=True) as profile:
        process = subprocess.Popen(
            ["bash", "-c", f'exec "$@" 3<&{ends[0]} 4>&{ends[1]}', "-", program, "--headless",
             "--no-sandbox", "--remote-debugging-pipe", f"--user-data-dir={profile}", *flags],
            pass_fds=ends, stderr=subprocess.DEVNULL)
        for end in (its_input, its_output, *ends):
            os.close(end)
        try:
            yield Browser(commands, replies, f"http://127.0.0.1:{server.server_port}/")
        finally:
            process.terminate()
            process.wait()
