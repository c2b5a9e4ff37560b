import random
import test_tabs { BrowserTab, css, wait }
import ./steps {
  SilentSpeaker, face, fit_button, heard, heard_during, keys_down, open_with_twinkles_tune, record,
  upcoming, write,
}

with test_tabs, Speaker = SilentSpeaker {}

table Letter | pitch: Int {
  a          | 0
  s          | 2
  g          | 7
}

// All that a person can do besides playing, and the passing of time.
type Distraction =
  | listen
  | hand_down
  | fit_note_for_note
  | record_line
  | record
  | start_over
  | step_back
  | pick_syllable
  | turn_dial
  | change_voice
  | hear_chart
  | retype
  | pause

// A letter goes down if it's up, and up if it's down.
type Step = play(Letter) | distract(Distraction) | tap_moon | leave_window

// A session needs Chromium, which takes seconds to open. So the test draws a few long ones, where
// generated parameters would give it hundreds of short ones.
fn draw_session(seed: Int) -> List<Step> {
  var dice = random.new(u64(seed)), steps = List<Step>()
  for _ in 0..120 {
    steps.push(match dice.below(22) {
      0 => :leave_window
      1..=5 => :play(:a)
      6 | 7 => :play(Letter.all[dice.below(Letter.all.size)])
      8 | 9 => :tap_moon
      else => :distract(Distraction.all[dice.below(Distraction.all.size)])
    })
  }

  steps
}

fn distract(tab: BrowserTab, distraction: Distraction) {
  match distraction {
    :listen => click_control(tab, 1)
    :hand_down => click_control(tab, 2)
    :record => click_control(tab, 3)
    :record_line => click_control(tab, 4)
    :fit_note_for_note => if tab.is_visible(fit_button) and tab.is_enabled(fit_button) {
      tab.click(fit_button)
    }
    :start_over => tab.press("escape")
    :step_back => tab.press("backspace")
    :pick_syllable => tab.click(css(".syllable:last-of-type"))
    :turn_dial => tab.press_in("Generation", "right")
    :change_voice => tab.click("Deep")
    :hear_chart => tab.click("ng as in sing")
    :retype => {
      // These words have no Letter in them, since typing one would release its key.
      write(tab, if tab.count(css(".syllable")) == 3 { "wind bluuf" } else { "moon deep tuk" })
      tab.focus("Generation")
    }
    :pause => wait(700ms)
  }
}

// A control's label changes with what's going on, so it's found by its place in the row.
fn click_control(tab: BrowserTab, place: Int) {
  control = css(".controls button:nth-of-type({place})")
  if tab.is_enabled(control) { tab.click(control) }
}

test "nothing that's done while a key is held ends its syllable, or begins another" {
  set_time_limit(120s)
  tab = open_with_twinkles_tune("moon sleep tight")
  if each(false, true) { tab.click("Record a tune") }
  tab.key_down("a")

  // Going round twice tries each control in both of its states.
  for distraction in Distraction.all.repeat(2) {
    distract(tab, distraction)
    expect heard() == "moo0" and keys_down(tab) == ["A"]
  }

  tab.key_up("a")
  expect heard() == "moo0n "
}

test "no control or other key ends a syllable that a finger is holding" {
  set_time_limit(120s)
  tab = open_with_twinkles_tune("moon sleep tight")
  tab.finger_down(css(".piano"), 10.0, 120.0)
  for distraction in Distraction.all {
    distract(tab, distraction)
    expect heard() == "moo0"
  }

  for key in ["shift", "ctrl+b", "alt+b", "meta+b", "tab", "z"] {
    tab.press(key)
    expect heard() == "moo0"
  }

  // Command does let go of a letter, and the vowel goes back to the finger's note.
  tab.key_down("g")
  tab.press("meta")
  expect heard() == "moo0~7~0" and keys_down(tab) == ["A"]
  tab.finger_up()
  expect heard() == "moo0~7~0n "
}

test "no control ends a syllable that's held on the moon" {
  set_time_limit(120s)
  tab = open_with_twinkles_tune("moon sleep tight")
  tab.finger_down(face, 80.0, 80.0)
  for distraction in Distraction.all.repeat(2) {
    distract(tab, distraction)
    expect heard() == "moo0" and keys_down(tab) == ["A"]
  }

  tab.finger_up()
  expect heard() == "moo0n "
}

test "bringing back words or a tune doesn't end a syllable that's held" {
  tab = open_with_twinkles_tune("moon sleep tight")
  record(tab, "jkl")
  tab.click("Restore the original")
  is_finger = each(false, true)
  sung = heard_during(() => {
    if is_finger { tab.finger_down(css(".piano"), 10.0, 120.0) } else { tab.key_down("a") }
    for part in ["words", "tune", "words", "tune"] { tab.click("Bring back earlier {part}") }
  })

  expect sung == "twi0"
  expect heard_during(() => if is_finger { tab.finger_up() } else { tab.key_up("a") }) == "ng "
}

test "amid tunes and controls, a syllable lasts from the first press to the last release" {
  set_time_limit(120s)
  tab = open_with_twinkles_tune("moon sleep tight")
  var down = List<Letter>(), owed = ""
  for step in draw_session(each(0..4)) {
    match step {
      :play(letter) if down.is_empty() => {
        shown = tab.texts(css(".upcoming .sung"))[0]
        owed = tab.texts(css(".upcoming .closing")).join("")

        // A tune that was playing closes its own word first.
        sung = heard_during(() => tab.key_down(letter.name)).split_text(" ").last()
        expect sung == "{shown[..shown.size - owed.size]}{letter.pitch}"
        down.push(letter)
      }
      :play(letter) if not down.has(letter) => {
        expect heard_during(() => tab.key_down(letter.name)) == "~{letter.pitch}"
        down.push(letter)
      }
      :play(letter) => {
        down.retain(it => it != letter)
        sung = heard_during(() => tab.key_up(letter.name))
        if down.last() is some(newest) {
          expect sung == "~{newest.pitch}"
        } else {
          // A tune that was waiting may begin at once.
          expect sung.starts_with("{owed} ")
        }
      }
      :distract(distraction) => {
        sung = heard_during(() => distract(tab, distraction))
        if not down.is_empty() { expect sung == "" }
      }
      :tap_moon => {
        (shown, place) = (tab.texts(css(".upcoming .sung"))[0], upcoming(tab))
        is_recording = tab.is_visible("Done")
        sung = heard_during(() => tab.click(face))
        if is_recording {
          expect sung == "" and upcoming(tab) == place
        } else if down.last() is some(newest) {
          expect sung.starts_with("~") and sung.ends_with("~{newest.pitch}")
          expect not sung.contains(" ") and upcoming(tab) == place
        } else {
          letters = sung.words().list().last()?.split_in(ascii_set("0123456789")).join("")
          expect letters == shown and keys_down(tab) == [] and upcoming(tab) != place
        }
      }
      :leave_window => {
        sung = heard_during(() => {
          tab.hide()
          tab.show()
        })

        if not down.is_empty() { expect sung.starts_with("{owed} ") }
        for letter in replace(edit down, []) { tab.key_up(letter.name) }
      }
    }
  }
}
