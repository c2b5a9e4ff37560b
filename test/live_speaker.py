#!/usr/bin/env python3
"""Plays the built page in Chromium, and listens to what it sends to the loudspeakers.

Stet's page tests can't hear, so they fake the speaker. This is the one test of the real one.
Nor do their fingers scroll, zoom or have a width, so this also touches the moon and the piano on a
phone's screen.
"""
import functools
import http.server
import json
import os
import shutil
import subprocess
import sys
import tempfile
import threading
import time

PATIENCE = 30  # Seconds to wait for something that should happen at once, on a busy machine.
DO, SO, HIGH_DO = 174.61, 261.63, 349.23  # The keys A, G and K in the default voice, in hertz.

# Taps whatever is connected to the loudspeakers. `listen` describes its last eighth of a second.
MICROPHONE = """
  const connect = AudioNode.prototype.connect
  let tap
  AudioNode.prototype.connect = function (target, ...rest) {
    if (target instanceof AudioDestinationNode) {
      tap = new AnalyserNode(this.context, { fftSize: 4096, smoothingTimeConstant: 0 })
      connect.call(this, tap)
    }
    return connect.call(this, target, ...rest)
  }

  window.listen = () => {
    if (!tap) return null
    const wave = new Float32Array(tap.fftSize)
    const spectrum = new Float32Array(tap.frequencyBinCount)
    tap.getFloatTimeDomainData(wave)
    tap.getFloatFrequencyData(spectrum)
    const loudest = Math.max(...spectrum)
    const lowestPeak = spectrum.findIndex((it, at) => it > loudest - 20 && it > spectrum[at + 1])
    return {
      level: Math.hypot(...wave) / Math.sqrt(wave.length),
      hertz: lowestPeak * tap.context.sampleRate / tap.fftSize,
    }
  }
"""


class Site(http.server.SimpleHTTPRequestHandler):
    def log_message(self, *_):
        pass


class Browser:
    """One tab, driven by the DevTools protocol over a pair of pipes."""

    def __init__(self, program, profile, url):
        self.url = url
        (its_input, self.requests), (replies, its_output) = os.pipe(), os.pipe()

        # Chromium has no sandbox for root. Anyone else keeps it, unless they've told Stet not to.
        has_no_sandbox = os.geteuid() == 0 or os.environ.get("STET_NO_BROWSER_SANDBOX") == "1"
        sandbox = ["--no-sandbox"] if has_no_sandbox else []
        self.process = subprocess.Popen(
            ["bash", "-c", f'exec "$@" 3<&{its_input} 4>&{its_output}', "-", program,
             "--headless", "--remote-debugging-pipe", f"--user-data-dir={profile}", "--mute-audio",
             "--disable-background-networking", *sandbox],
            pass_fds=[its_input, its_output], stdout=subprocess.DEVNULL, stderr=subprocess.DEVNULL,
        )
        os.close(its_input)
        os.close(its_output)
        self.replies, self.unread, self.last_id, self.session = replies, b"", 0, {}

    def call(self, method, **params):
        self.last_id += 1
        request = {"id": self.last_id, "method": method, "params": params, **self.session}
        os.write(self.requests, json.dumps(request).encode() + b"\0")
        while True:
            while b"\0" not in self.unread:
                self.unread += os.read(self.replies, 65536) or sys.exit("Chromium has gone")
            message, self.unread = self.unread.split(b"\0", 1)
            reply = json.loads(message)
            if reply.get("id") == self.last_id:
                return reply["result"] if "result" in reply else sys.exit(f"{method}: {reply}")

    def open(self, words, setup="", tune=()):
        """Opens the page as for the first time, so that the browser hasn't yet allowed sound."""
        if self.session:
            self.call("Page.close")
        self.session = {}
        context = self.call("Target.createBrowserContext")
        tab = self.call("Target.createTarget", url="about:blank", **context)
        self.session = self.call("Target.attachToTarget", flatten=True, **tab)
        saved = json.dumps({"last_opened": "own", "changed": {"own": {"words": words, "tune": tune}}})
        self.call("Page.enable")
        self.call(
            "Page.addScriptToEvaluateOnNewDocument",
            source=f"{MICROPHONE}; {setup}; localStorage.songbook = {json.dumps(saved)}",
        )
        self.call("Page.navigate", url=self.url)
        self.expect("the words", "document.querySelector('textarea')?.value", lambda it: it == words)

    def evaluate(self, code):
        return self.call("Runtime.evaluate", expression=code, returnByValue=True)["result"].get("value")

    def play(self, moves):
        """In "+a -a", the key A goes down and comes up."""
        for sign, letter in moves.split():
            kind = "keyDown" if sign == "+" else "keyUp"
            self.call("Input.dispatchKeyEvent", type=kind, key=letter, code=f"Key{letter.upper()}")

    def become_phone(self, width=390, height=600):
        self.call("Emulation.setDeviceMetricsOverride",
                  width=width, height=height, deviceScaleFactor=1, mobile=True)
        self.call("Emulation.setTouchEmulationEnabled", enabled=True)
        self.expect("a phone's width", "innerWidth", lambda it: it == width)

    def box(self, selector):
        return self.evaluate(f"document.querySelector('{selector}').getBoundingClientRect().toJSON()")

    def touch(self, kind, *points, width=2):
        self.call("Input.dispatchTouchEvent", type=f"touch{kind}", touchPoints=[
            {"x": x, "y": y, "id": at, "radiusX": width / 2, "radiusY": width / 2}
            for at, (x, y) in enumerate(points)
        ])

    def tap(self, x, y, width=2):
        self.touch("Start", (x, y), width=width)
        self.touch("End")

    def drag_up(self, x, y):
        """Leaves the finger down."""
        self.touch("Start", (x, y))
        for rise in range(10, 101, 10):
            self.touch("Move", (x, y - rise))

    def expect(self, what, code, is_right, times=10):
        """Waits for an answer that's right, and stays right, so that one in passing won't do."""
        deadline, streak = time.monotonic() + PATIENCE, 0
        while True:
            answer = self.evaluate(code)
            streak = streak + 1 if answer is not None and is_right(answer) else 0
            if streak == times:
                return
            if time.monotonic() > deadline:
                sys.exit(f"expected {what}, and got {answer}")
            time.sleep(0.05)

    def expect_note(self, hertz):
        self.expect(
            f"a note of {hertz} Hz", "listen()",
            lambda it: it["level"] > 0.08 and abs(it["hertz"] / hertz - 1) < 0.04,
        )

    def expect_silence(self):
        self.expect("silence", "listen()", lambda it: it["level"] < 0.0001)


def a_vowel_sounds_from_the_first_press_to_the_last_release(browser):
    browser.open("moon")
    browser.expect_silence()
    browser.play("+a")
    browser.expect_note(DO)
    browser.play("+g")
    browser.expect_note(SO)
    browser.play("-g")
    browser.expect_note(DO)
    browser.play("-a")
    browser.expect_silence()


def a_flurry_of_keys_is_sung_in_order(browser):
    browser.open("moon")
    browser.expect_silence()
    browser.play("+a -a " * 10 + "+a +g +k -a")
    browser.expect_note(HIGH_DO)
    browser.play("-g -k " + "+a -a " * 10)
    browser.expect_silence()


def keys_played_while_the_voice_loads_are_sung_in_order(browser):
    browser.open("moon", setup="""
      const addModule = AudioWorklet.prototype.addModule
      const loaded = new Promise(resolve => window.finishLoading = resolve)
      AudioWorklet.prototype.addModule = function (...args) {
        return loaded.then(() => addModule.apply(this, args))
      }
    """)
    browser.play("+k -k +a +g")
    assert browser.evaluate("listen()") is None, "the voice shouldn't have loaded yet"
    browser.evaluate("finishLoading()")
    browser.expect_note(SO)
    browser.play("-a -g")
    browser.expect_silence()


def the_chosen_voice_is_heard(browser):
    browser.open("moon")
    browser.evaluate("document.querySelector('.voices button:last-of-type').click()")
    browser.play("+a")
    browser.expect_note(SO)  # The small voice starts a fifth higher.


def a_browser_with_no_sound_says_so_and_still_plays(browser):
    browser.open("moon", setup="delete window.AudioContext")
    browser.expect("a warning", "document.body.innerText", lambda it: "There's no sound here" in it)
    browser.play("+a")
    browser.expect("moon", "document.querySelector('.sounding')?.textContent", lambda it: it == "moon")


def open_on_phone(browser):
    """Gives the middle of the moon's face. Its one syllable is carried from A to G."""
    slur = {"notes": [{"pitch": 0, "length": 200}, {"pitch": 7, "length": 200}], "breath": 100}
    browser.open("moon", tune=[slur], setup="""
      window.menus = 0
      addEventListener('contextmenu', event => window.menus += !event.defaultPrevented)
    """)
    browser.become_phone()
    return middle(browser.box(".face"))


def the_moon_sings_until_a_drifting_finger_lifts(browser):
    x, y = open_on_phone(browser)
    browser.touch("Start", (x, y))  # A browser allows sound only once a first touch has ended.
    browser.touch("End")
    browser.expect_silence()
    browser.drag_up(x, y)
    browser.expect_note(SO)
    browser.touch("End")
    browser.expect_silence()


def touching_the_face_leaves_the_page_still(browser):
    x, y = open_on_phone(browser)
    for _ in range(4):
        browser.touch("Start", (x, y))
        browser.touch("End")
    browser.touch("Start", (x, y))
    time.sleep(1.5)
    browser.touch("End")
    browser.drag_up(x, y)
    browser.touch("End")
    browser.touch("Start", (x - 10, y), (x + 10, y))
    for spread in range(20, 101, 10):
        browser.touch("Move", (x - spread, y), (x + spread, y))
    browser.touch("End")
    for button in ["mousePressed", "mouseReleased"]:
        browser.call("Input.dispatchMouseEvent", type=button, x=x, y=y, button="right", clickCount=1)
    browser.expect(
        "no scroll, zoom, selection or menu",
        "[scrollY, visualViewport.scale, String(getSelection()), menus]",
        lambda it: it == [0, 1, "", 0],
    )

    # The sky beside the face still scrolls the page.
    sky = browser.box(".moon svg")
    browser.drag_up(sky["left"] + 4, sky["bottom"] - 4)
    browser.expect("a scroll", "scrollY", lambda it: it > 0)


RECORD_BUTTON = ".controls button:nth-child(3)"


def open_twinkle_on_phone(browser, width=390, height=844):
    browser.open("moon")
    browser.evaluate("document.querySelector('[role=tab]').click()")
    browser.become_phone(width, height)


def key(pitch):
    return f".key:nth-child({pitch + 1})"


def middle(box):
    return box["x"] + box["width"] / 2, box["y"] + box["height"] / 2


def a_thumb_at_the_top_of_a_key_is_recorded(browser):
    open_twinkle_on_phone(browser)
    browser.tap(*middle(browser.box(RECORD_BUTTON)))
    browser.expect("a recording", "document.querySelector('.recording')?.textContent", bool)
    browser.play("+a -a +a -a +g -g +g -g +h -h +h -h")
    t = browser.box(key(6))
    browser.tap(middle(t)[0], t["top"] + 5, width=32)
    browser.tap(*middle(browser.box(RECORD_BUTTON)))
    browser.expect(
        "A A G G H H T",
        "JSON.parse(localStorage.songbook).changed.twinkle?.tune.map(it => it.notes[0].pitch)",
        lambda it: it == [0, 0, 7, 7, 9, 9, 6],
    )


def a_thumb_at_the_foot_of_a_key_sings_it(browser):
    open_twinkle_on_phone(browser)
    browser.tap(*middle(browser.box("h1")))  # This allows sound.
    a = browser.box(key(0))
    browser.touch("Start", (middle(a)[0], a["bottom"] - 5), width=32)
    browser.expect_note(DO)
    browser.expect("Twing", "document.querySelector('.sounding')?.textContent", lambda it: it == "Twing")
    browser.touch("End")
    browser.expect("no tune", "document.querySelector('.primary').textContent", lambda it: it == "Listen")


def a_wide_touch_goes_to_whatever_is_under_its_center(browser):
    keys_down = "[...document.querySelectorAll('.key')].flatMap((it, at) => it.matches('.down') ? at : [])"
    for screen in [(390, 844), (320, 568), (844, 390)]:
        open_twinkle_on_phone(browser, *screen)
        browser.evaluate("""
          document.querySelector('.piano').scrollIntoView({ block: 'center' })
          window.pressed = []
          addEventListener('click', event => {
            pressed.push(event.target.closest('button')?.textContent ?? '')
            event.stopPropagation()
          }, { capture: true })
        """)

        def expect_press(what, label):
            browser.expect(what, "pressed", lambda it: it == [label], times=1)
            browser.evaluate("pressed = []")

        for pitch in range(18):
            box = browser.box(key(pitch))
            x = {0: box["left"] + 3, 17: box["right"] - 3}.get(pitch, middle(box)[0])
            for y in [box["top"] + 1, box["bottom"] - 1]:
                browser.touch("Start", (x, y), width=40)
                browser.expect(f"key {pitch} at {x, y} on {screen}", keys_down,
                               lambda it: it == [pitch], times=1)
                browser.touch("End")
                expect_press(f"no button at {x, y} on {screen}", "")

        for label, box in browser.evaluate("""
          [...document.querySelectorAll('.hints button, .controls button:nth-child(-n + 2)')]
            .map(it => [it.textContent, it.getBoundingClientRect().toJSON()])
        """):
            for y in [box["top"] + 1, box["bottom"] - 1]:
                browser.tap(middle(box)[0], y, width=40)
                expect_press(f"{label} at {y} on {screen}", label)


def main():
    names = [os.environ.get("CHROME"), os.environ.get("CHROME_PATH"), "chromium", "google-chrome"]
    program = next(filter(None, (shutil.which(name) for name in names if name)), None)
    if not program:
        sys.exit("this test needs Chromium, as the page tests do")

    site = functools.partial(Site, directory=os.environ["SITE"])
    server = http.server.ThreadingHTTPServer(("127.0.0.1", 0), site)
    threading.Thread(target=server.serve_forever, daemon=True).start()
    with tempfile.TemporaryDirectory(ignore_cleanup_errors=True) as profile:
        browser = Browser(program, profile, f"http://127.0.0.1:{server.server_port}/")
        try:
            for test in [
                a_vowel_sounds_from_the_first_press_to_the_last_release,
                a_flurry_of_keys_is_sung_in_order,
                keys_played_while_the_voice_loads_are_sung_in_order,
                the_chosen_voice_is_heard,
                a_browser_with_no_sound_says_so_and_still_plays,
                the_moon_sings_until_a_drifting_finger_lifts,
                touching_the_face_leaves_the_page_still,
                a_thumb_at_the_top_of_a_key_is_recorded,
                a_thumb_at_the_foot_of_a_key_sings_it,
                a_wide_touch_goes_to_whatever_is_under_its_center,
            ]:
                print(test.__name__.replace("_", " "), flush=True)
                test(browser)
        finally:
            os.close(browser.requests)  # Chromium quits when its pipe closes.
            browser.process.wait(PATIENCE)


main()
