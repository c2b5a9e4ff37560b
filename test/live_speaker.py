#!/usr/bin/env python3
"""Plays the built page in Chromium, and listens to what it sends to the loudspeakers.

Stet's page tests can't hear, so they fake the speaker. These try the real one.
"""
from chromium import DO, HIGH_DO, SO, run


def a_vowel_sounds_from_the_first_press_to_the_last_release(browser):
    browser.open("moon")
    browser.expect_silence()
    browser.play("+a")
    browser.expect_note(DO)
    browser.play("+g")
    browser.expect_note(SO)
    browser.play("-g")
    browser.expect_note(DO)
    browser.play("-a")
    browser.expect_silence()


def a_flurry_of_keys_is_sung_in_order(browser):
    browser.open("moon")
    browser.expect_silence()
    browser.play("+a -a " * 10 + "+a +g +k -a")
    browser.expect_note(HIGH_DO)
    browser.play("-g -k " + "+a -a " * 10)
    browser.expect_silence()


def keys_played_while_the_voice_loads_are_sung_in_order(browser):
    browser.open("moon", setup="""
      const addModule = AudioWorklet.prototype.addModule
      const loaded = new Promise(resolve => window.finishLoading = resolve)
      AudioWorklet.prototype.addModule = function (...args) {
        return loaded.then(() => addModule.apply(this, args))
      }
    """)
    browser.play("+k -k +a +g")
    assert browser.evaluate("listen()") is None, "the voice shouldn't have loaded yet"
    browser.evaluate("finishLoading()")
    browser.expect_note(SO)
    browser.play("-a -g")
    browser.expect_silence()


def the_chosen_voice_is_heard(browser):
    browser.open("moon")
    browser.evaluate("document.querySelector('.voices button:last-of-type').click()")
    browser.play("+a")
    browser.expect_note(SO)  # The small voice starts a fifth higher.


def a_browser_with_no_sound_says_so_and_still_plays(browser):
    browser.open("moon", setup="delete window.AudioContext")
    browser.expect("a warning", "document.body.innerText", lambda it: "There's no sound here" in it)
    browser.play("+a")
    browser.expect("moon", "document.querySelector('.sounding')?.textContent", lambda it: it == "moon")


run([
    a_vowel_sounds_from_the_first_press_to_the_last_release,
    a_flurry_of_keys_is_sung_in_order,
    keys_played_while_the_voice_loads_are_sung_in_order,
    the_chosen_voice_is_heard,
    a_browser_with_no_sound_says_so_and_still_plays,
])
