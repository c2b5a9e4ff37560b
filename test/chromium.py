"""Drives the built page in Chromium, for the scripts beside this file."""
import functools
import http.server
import json
import os
import shutil
import subprocess
import sys
import tempfile
import threading
import time

PATIENCE = 30  # Seconds to wait for something that should happen at once, on a busy machine.
DO, SO, HIGH_DO = 174.61, 261.63, 349.23  # The keys A, G and K in the default voice, in hertz.

# Taps whatever is connected to the loudspeakers. `listen` describes its last eighth of a second.
MICROPHONE = """
  const connect = AudioNode.prototype.connect
  let tap
  AudioNode.prototype.connect = function (target, ...rest) {
    if (target instanceof AudioDestinationNode) {
      tap = new AnalyserNode(this.context, { fftSize: 4096, smoothingTimeConstant: 0 })
      connect.call(this, tap)
    }
    return connect.call(this, target, ...rest)
  }

  window.listen = () => {
    if (!tap) return null
    const wave = new Float32Array(tap.fftSize)
    const spectrum = new Float32Array(tap.frequencyBinCount)
    tap.getFloatTimeDomainData(wave)
    tap.getFloatFrequencyData(spectrum)
    const loudest = Math.max(...spectrum)
    const lowestPeak = spectrum.findIndex((it, at) => it > loudest - 20 && it > spectrum[at + 1])
    return {
      level: Math.hypot(...wave) / Math.sqrt(wave.length),
      hertz: lowestPeak * tap.context.sampleRate / tap.fftSize,
    }
  }
"""


class Site(http.server.SimpleHTTPRequestHandler):
    def log_message(self, *_):
        pass


class Browser:
    """One tab, driven by the DevTools protocol over a pair of pipes."""

    def __init__(self, program, profile, url):
        self.url = url
        (its_input, self.requests), (replies, its_output) = os.pipe(), os.pipe()

        # Chromium has no sandbox for root. Anyone else keeps it, unless they've told Stet not to.
        has_no_sandbox = os.geteuid() == 0 or os.environ.get("STET_NO_BROWSER_SANDBOX") == "1"
        sandbox = ["--no-sandbox"] if has_no_sandbox else []
        self.process = subprocess.Popen(
            ["bash", "-c", f'exec "$@" 3<&{its_input} 4>&{its_output}', "-", program,
             "--headless", "--remote-debugging-pipe", f"--user-data-dir={profile}", "--mute-audio",
             "--disable-background-networking", *sandbox],
            pass_fds=[its_input, its_output], stdout=subprocess.DEVNULL, stderr=subprocess.DEVNULL,
        )
        os.close(its_input)
        os.close(its_output)
        self.replies, self.unread, self.last_id, self.session = replies, b"", 0, {}

    def call(self, method, **params):
        self.last_id += 1
        request = {"id": self.last_id, "method": method, "params": params, **self.session}
        os.write(self.requests, json.dumps(request).encode() + b"\0")
        while True:
            while b"\0" not in self.unread:
                self.unread += os.read(self.replies, 65536) or sys.exit("Chromium has gone")
            message, self.unread = self.unread.split(b"\0", 1)
            reply = json.loads(message)
            if reply.get("id") == self.last_id:
                return reply["result"] if "result" in reply else sys.exit(f"{method}: {reply}")

    def open(self, words, setup="", tune=()):
        """Opens the page as for the first time, so that the browser hasn't yet allowed sound."""
        if self.session:
            self.call("Page.close")
        self.session = {}
        context = self.call("Target.createBrowserContext")
        tab = self.call("Target.createTarget", url="about:blank", **context)
        self.session = self.call("Target.attachToTarget", flatten=True, **tab)
        saved = json.dumps({"last_opened": "own", "changed": {"own": {"words": words, "tune": tune}}})
        self.call("Page.enable")
        self.call(
            "Page.addScriptToEvaluateOnNewDocument",
            source=f"{MICROPHONE}; {setup}; localStorage.songbook = {json.dumps(saved)}",
        )
        self.call("Page.navigate", url=self.url)
        self.expect("the words", "document.querySelector('textarea')?.value", lambda it: it == words)

    def evaluate(self, code):
        return self.call("Runtime.evaluate", expression=code, returnByValue=True)["result"].get("value")

    def play(self, moves):
        """In "+a -a", the key A goes down and comes up."""
        for sign, letter in moves.split():
            kind = "keyDown" if sign == "+" else "keyUp"
            self.call("Input.dispatchKeyEvent", type=kind, key=letter, code=f"Key{letter.upper()}")

    def become_phone(self, width=390, height=600):
        self.call("Emulation.setDeviceMetricsOverride",
                  width=width, height=height, deviceScaleFactor=1, mobile=True)
        self.call("Emulation.setTouchEmulationEnabled", enabled=True)
        self.expect("a phone's width", "innerWidth", lambda it: it == width)

    def box(self, selector):
        return self.evaluate(f"document.querySelector('{selector}').getBoundingClientRect().toJSON()")

    def touch(self, kind, *points, width=2):
        self.call("Input.dispatchTouchEvent", type=f"touch{kind}", touchPoints=[
            {"x": x, "y": y, "id": at, "radiusX": width / 2, "radiusY": width / 2}
            for at, (x, y) in enumerate(points)
        ])

    def tap(self, x, y, width=2):
        self.touch("Start", (x, y), width=width)
        self.touch("End")

    def drag_up(self, x, y):
        """Leaves the finger down."""
        self.touch("Start", (x, y))
        for rise in range(10, 101, 10):
            self.touch("Move", (x, y - rise))

    def expect(self, what, code, is_right, times=10):
        """Waits for an answer that's right, and stays right, so that one in passing won't do."""
        deadline, streak = time.monotonic() + PATIENCE, 0
        while True:
            answer = self.evaluate(code)
            streak = streak + 1 if answer is not None and is_right(answer) else 0
            if streak == times:
                return
            if time.monotonic() > deadline:
                sys.exit(f"expected {what}, and got {answer}")
            time.sleep(0.05)

    def expect_note(self, hertz):
        self.expect(
            f"a note of {hertz} Hz", "listen()",
            lambda it: it["level"] > 0.08 and abs(it["hertz"] / hertz - 1) < 0.04,
        )

    def expect_silence(self):
        self.expect("silence", "listen()", lambda it: it["level"] < 0.0001)


def run(tests):
    """Serves the built page, and gives each test the browser in turn."""
    names = [os.environ.get("CHROME"), os.environ.get("CHROME_PATH"), "chromium", "google-chrome"]
    program = next(filter(None, (shutil.which(name) for name in names if name)), None)
    if not program:
        sys.exit("this test needs Chromium, as the page tests do")

    site = functools.partial(Site, directory=os.environ["SITE"])
    server = http.server.ThreadingHTTPServer(("127.0.0.1", 0), site)
    threading.Thread(target=server.serve_forever, daemon=True).start()
    with tempfile.TemporaryDirectory(ignore_cleanup_errors=True) as profile:
        browser = Browser(program, profile, f"http://127.0.0.1:{server.server_port}/")
        try:
            for test in tests:
                print(test.__name__.replace("_", " "), flush=True)
                test(browser)
        finally:
            os.close(browser.requests)  # Chromium quits when its pipe closes.
            browser.process.wait(PATIENCE)
