#!/usr/bin/env python3
"""Touches the moon and the piano of the built page, on an emulated phone.

The fingers of Stet's page tests don't scroll, zoom or have a width. These do.
"""
import time

from chromium import DO, SO, run

RECORD_BUTTON = ".controls button:nth-child(3)"


def key(pitch):
    return f".key:nth-child({pitch + 1})"


def middle(box):
    return box["x"] + box["width"] / 2, box["y"] + box["height"] / 2


def open_slur_on_phone(browser):
    """Gives the middle of the moon's face. Its one syllable is carried from A to G."""
    slur = {"notes": [{"pitch": 0, "length": 200}, {"pitch": 7, "length": 200}], "breath": 100}
    browser.open("moon", tune=[slur], setup="""
      window.menus = 0
      addEventListener('contextmenu', event => window.menus += !event.defaultPrevented)
    """)
    browser.become_phone()
    return middle(browser.box(".face"))


def open_twinkle_on_phone(browser, width=390, height=844):
    browser.open("moon")
    browser.evaluate("document.querySelector('[role=tab]').click()")
    browser.become_phone(width, height)


def the_moon_sings_until_a_drifting_finger_lifts(browser):
    x, y = open_slur_on_phone(browser)
    browser.touch("Start", (x, y))  # A browser allows sound only once a first touch has ended.
    browser.touch("End")
    browser.expect_silence()
    browser.drag_up(x, y)
    browser.expect_note(SO)
    browser.touch("End")
    browser.expect_silence()


def touching_the_face_leaves_the_page_still(browser):
    x, y = open_slur_on_phone(browser)
    for _ in range(4):
        browser.touch("Start", (x, y))
        browser.touch("End")
    browser.touch("Start", (x, y))
    time.sleep(1.5)
    browser.touch("End")
    browser.drag_up(x, y)
    browser.touch("End")
    browser.touch("Start", (x - 10, y), (x + 10, y))
    for spread in range(20, 101, 10):
        browser.touch("Move", (x - spread, y), (x + spread, y))
    browser.touch("End")
    for button in ["mousePressed", "mouseReleased"]:
        browser.call("Input.dispatchMouseEvent", type=button, x=x, y=y, button="right", clickCount=1)
    browser.expect(
        "no scroll, zoom, selection or menu",
        "[scrollY, visualViewport.scale, String(getSelection()), menus]",
        lambda it: it == [0, 1, "", 0],
    )

    # The sky beside the face still scrolls the page.
    sky = browser.box(".moon svg")
    browser.drag_up(sky["left"] + 4, sky["bottom"] - 4)
    browser.expect("a scroll", "scrollY", lambda it: it > 0)


def a_thumb_at_the_top_of_a_key_is_recorded(browser):
    open_twinkle_on_phone(browser)
    browser.tap(*middle(browser.box(RECORD_BUTTON)))
    browser.expect("a recording", "document.querySelector('.recording')?.textContent", bool)
    browser.play("+a -a +a -a +g -g +g -g +h -h +h -h")
    t = browser.box(key(6))
    browser.tap(middle(t)[0], t["top"] + 5, width=32)
    browser.tap(*middle(browser.box(RECORD_BUTTON)))
    browser.expect(
        "A A G G H H T",
        "JSON.parse(localStorage.songbook).changed.twinkle?.tune.map(it => it.notes[0].pitch)",
        lambda it: it == [0, 0, 7, 7, 9, 9, 6],
    )


def a_thumb_at_the_foot_of_a_key_sings_it(browser):
    open_twinkle_on_phone(browser)
    browser.tap(*middle(browser.box("h1")))  # This allows sound.
    a = browser.box(key(0))
    browser.touch("Start", (middle(a)[0], a["bottom"] - 5), width=32)
    browser.expect_note(DO)
    browser.expect("Twing", "document.querySelector('.sounding')?.textContent", lambda it: it == "Twing")
    browser.touch("End")
    browser.expect("no tune", "document.querySelector('.primary').textContent", lambda it: it == "Listen")


def a_wide_touch_goes_to_whatever_is_under_its_center(browser):
    keys_down = "[...document.querySelectorAll('.key')].flatMap((it, at) => it.matches('.down') ? at : [])"
    for screen in [(390, 844), (320, 568), (844, 390)]:
        open_twinkle_on_phone(browser, *screen)
        browser.evaluate("""
          document.querySelector('.piano').scrollIntoView({ block: 'center' })
          window.pressed = []
          addEventListener('click', event => {
            pressed.push(event.target.closest('button')?.textContent ?? '')
            event.stopPropagation()
          }, { capture: true })
        """)

        def expect_press(what, label):
            browser.expect(what, "pressed", lambda it: it == [label], times=1)
            browser.evaluate("pressed = []")

        for pitch in range(18):
            box = browser.box(key(pitch))
            x = {0: box["left"] + 3, 17: box["right"] - 3}.get(pitch, middle(box)[0])
            for y in [box["top"] + 1, box["bottom"] - 1]:
                browser.touch("Start", (x, y), width=40)
                browser.expect(f"key {pitch} at {x, y} on {screen}", keys_down,
                               lambda it: it == [pitch], times=1)
                browser.touch("End")
                expect_press(f"no button at {x, y} on {screen}", "")

        for label, box in browser.evaluate("""
          [...document.querySelectorAll('.hints button, .controls button:nth-child(-n + 2)')]
            .map(it => [it.textContent, it.getBoundingClientRect().toJSON()])
        """):
            for y in [box["top"] + 1, box["bottom"] - 1]:
                browser.tap(middle(box)[0], y, width=40)
                expect_press(f"{label} at {y} on {screen}", label)


run([
    the_moon_sings_until_a_drifting_finger_lifts,
    touching_the_face_leaves_the_page_still,
    a_thumb_at_the_top_of_a_key_is_recorded,
    a_thumb_at_the_foot_of_a_key_sings_it,
    a_wide_touch_goes_to_whatever_is_under_its_center,
])
