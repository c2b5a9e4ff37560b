import test_tabs { BrowserTab, css, wait }
import ./singer { Cue }
import ./speaker { Speaker }
import ./steps {
  SilentSpeaker, click_syllable, cues_during, draw_every_frame, face, heard, keys_down, listen,
  listen_to_the_end, mouth_shapes, open_page, open_twinkle_with_first_line, open_with_twinkles_tune,
  record, sounding, stored_songbook, tap_moon, upcoming, write, write_own_words,
}

with test_tabs, Speaker = SilentSpeaker {}

const invitation = "Touch the moon to sing"

fn hold_moon(tab: BrowserTab) {
  tab.hover(face)
  tab.pointer_down()
}

test "taps at any pace sing the tune, and pick it up again after a key" {
  tab = open_page()
  for pause in [0ms, 3s, 40ms, 0ms, 700ms, 10s, 0ms] {
    tap_moon(tab)
    wait(pause)
  }

  expect heard() == "twi0ng ku0l twi7ng ku7l li9 tu9l star7 " and upcoming(tab) == ["How"]
  tab.press("k")
  tap_moon(tab)
  expect heard().ends_with("star7 how12 igh5 ")
}

test "a syllable is held until the mouse lets go, even off the face" {
  tab = open_page()
  hold_moon(tab)
  tab.point_at(css(".piano"), 300.0, 120.0)
  wait(5s)
  expect heard() == "twi0" and keys_down(tab) == ["A"] and sounding(tab) == ["Twing"]
  tab.pointer_up()
  expect heard() == "twi0ng " and keys_down(tab) == [] and upcoming(tab) == ["kul,"]
}

test "the right button sings nothing" {
  tab = open_page()
  tab.right_click(face)
  expect heard() == "" and upcoming(tab) == ["Twing"]
}

test "the sky around the face sings nothing" {
  tab = open_page()
  box = tab.bounding_box(face)
  sky = tab.bounding_box(css(".sky"))
  tab.point_at(css(".sky"), box.x - sky.x + 10.0, box.y - sky.y + 10.0)
  tab.pointer_down()
  expect heard() == ""
}

test "the dial and the voice work as they do for a key" {
  tab = open_page()
  tab.press_in("Generation", "right")
  tab.click("Deep")
  tap_moon(tab, times: 2)
  expect heard() == "twi0ng ko0l " and Speaker.play.calls.all(it => it.args.timbre == :deep)
}

test "the lips don't close until the moon is let go" {
  tab = open_with_twinkles_tune("sleep")
  draw_every_frame(tab)
  hold_moon(tab)
  expect mouth_shapes(tab) == ["behind_teeth", "l", "ee"]
  tab.pointer_up()
  expect mouth_shapes(tab) == ["lips", "rest"]
}

test "the moon takes over from a tune, on the underlined syllable's note" {
  tab = open_page()
  button = each("Listen", "Hand it down")
  tab.click(button)

  // The first is during "kul", and the second is in the breath after it.
  wait(each(1s, 1200ms))
  tap_moon(tab)
  wait(5s)
  expect heard() == "twi0ng ku0l twi7ng " and tab.is_visible(button)
}

test "the moon needs a tune, goes round it, and keeps out of a recording" {
  tab = open_page()
  write_own_words(tab, "guud night")
  tap_moon(tab)
  expect heard() == "" and upcoming(tab) == ["guud"]
  record(tab, "as")
  tap_moon(tab, times: 3)
  expect heard().strip_prefix("guu0d nigh2t ") == "guu0d nigh2t guu0d "

  before = (heard(), stored_songbook(tab))
  tab.click(each("Record this line", "Record a tune"))
  tap_moon(tab)
  expect upcoming(tab) == ["guud"]
  tab.click("Done")
  expect (heard(), stored_songbook(tab)) == before and listen(tab) == "AS"
}

test "with no words, the moon hums the tune" {
  tab = open_with_twinkles_tune("")
  tap_moon(tab, times: 3)
  expect heard() == "m0 m0 m7 "
}

test "a finger's syllable ends when it lifts or is canceled, or the window is left" {
  tab = open_page()
  tab.finger_down(face, 80.0, 80.0)
  tab.press("meta")
  expect heard() == "twi0"
  match each("lift", "cancel", "leave") {
    "lift" => tab.finger_up()
    "cancel" => tab.cancel_touch()
    else => tab.hide()
  }

  expect heard() == "twi0ng "
}

// How each syllable began and ended, without the notes that it was carried to.
fn outlines(cues: [Cue]) -> List<Cue> { cues.filter(it => it is not :glide(_)) }

test "tapping through a song sings what Listen does, starts again, and changes nothing" {
  set_time_limit(120s)
  (title, words, count) = each(
    ("Brahms", none, 45),
    ("Rock-a-bye", "moon\n\nla la la la la la la la la la la la\nshh!\nguud night\nsleep", 17),
    ("Twinkle", "", 42),
  )
  tab = open_page()
  tab.click(title)
  if words is some(typed) { write(tab, typed) }
  saved = stored_songbook(tab)
  listened = outlines(cues_during(() => listen_to_the_end(tab)))
  expect listened.size == 2 * count
  expect outlines(cues_during(() => tap_moon(tab, times: count + 1))) == listened + listened[..2]
  expect stored_songbook(tab) == saved
}

// Here "moon" carries H for two beats, and then G. The whole song takes seconds to type.
fn open_at_slur(is_whole: Bool = false) -> BrowserTab {
  line = "Twingkul, twingkul, moon,"
  tab = if is_whole {
    open_twinkle_with_first_line(line)
  } else {
    open_with_twinkles_tune("{line}\nHow igh")
  }

  click_syllable(tab, "moon,")
  tab
}

test "a held moon goes through a syllable's notes in time, and stays on the last" {
  set_time_limit(120s)
  tab = open_at_slur(is_whole: true)
  hold_moon(tab)
  wait(1270ms)
  expect heard() == "moo9" and keys_down(tab) == ["H"]
  wait(20ms)
  expect heard() == "moo9~7" and keys_down(tab) == ["G"]
  wait(2710ms)
  expect heard() == "moo9~7" and keys_down(tab) == ["G"]
  tab.pointer_up()
  expect heard() == "moo9~7n "
}

test "letting go sooner skips the other notes" {
  set_time_limit(120s)
  tab = open_at_slur(is_whole: true)
  hold_moon(tab)
  wait(500ms)
  tab.pointer_up()
  wait(4s)
  expect heard() == "moo9n " and upcoming(tab) == ["How"] and keys_down(tab) == []
  tap_moon(tab)
  expect heard() == "moo9n how5 "
}

test "leaving the window skips them too, though the mouse is still down" {
  tab = open_at_slur()
  hold_moon(tab)
  tab.hide()
  tab.show()
  wait(4s)
  expect heard() == "moo9n " and keys_down(tab) == []
}

test "skipped notes don't stray into the next syllable" {
  tab = open_at_slur()
  tap_moon(tab)
  if each(false, true) { hold_moon(tab) } else { tab.key_down("f") }
  wait(4s)
  expect heard() == "moo9n how5"
}

test "each of a slur's notes has its own length" {
  tab = open_page()
  write_own_words(tab, "moon")
  tab.click("Record a tune")
  for (key, time) in [("a", 300ms), ("g", 900ms), ("d", 200ms)] {
    tab.key_down(key)
    wait(time)
  }

  for key in ["a", "g", "d"] { tab.key_up(key) }
  hold_moon(tab)
  for (time, key) in [(290ms, "A"), (20ms, "G"), (880ms, "G"), (20ms, "D"), (5s, "D")] {
    wait(time)
    expect keys_down(tab) == [key]
  }
}

test "a second finger joins the first, and the syllable ends when both have gone" {
  tab = open_at_slur()
  tab.finger_down(face, 80.0, 80.0)
  wait(1s)
  tab.finger_down(face, 120.0, 120.0, finger: 2)
  is_first_lifted = each(false, true)
  if is_first_lifted { tab.finger_up() }
  wait(300ms)
  expect keys_down(tab) == ["G"] and sounding(tab) == ["moon,"] and upcoming(tab) == ["How"]
  if not is_first_lifted { tab.finger_up() }
  tab.finger_down(face, 80.0, 80.0)
  tab.finger_up(finger: 2)
  expect keys_down(tab) == ["G"] and sounding(tab) == ["moon,"]
  tab.finger_up()
  expect heard().ends_with("~7n ") and upcoming(tab) == ["How"]
}

test "the moon doesn't advance the lyric under a held key" {
  tab = open_at_slur()
  tab.key_down("k")
  hold_moon(tab)
  wait(2s)
  tab.pointer_up()
  expect heard() == "moo12~9~7~12" and upcoming(tab) == ["How"]
  tab.key_up("k")
  expect heard() == "moo12~9~7~12n "
}

test "a key bends the moon's note, until the moon moves to another" {
  tab = open_at_slur()
  hold_moon(tab)
  tab.key_down("k")
  wait(1s)
  expect heard() == "moo9~12"
  wait(1s)
  tab.pointer_up()
  expect heard() == "moo9~12~7~12" and upcoming(tab) == ["How"]
}

test "a tune waits for the moon, through all of its notes" {
  tab = open_at_slur()
  hold_moon(tab)
  tab.press_in("Listen", "enter")
  wait(2s)
  expect heard() == "moo9~7" and tab.is_visible("Pause")
  tab.pointer_up()
  expect heard() == "moo9~7n how5"
}

test "a recording that starts while the moon is held gets none of its notes" {
  tab = open_at_slur()
  tune = stored_songbook(tab)
  hold_moon(tab)
  tab.press_in(each("Record a tune", "Record this line"), "enter")
  wait(2s)
  tab.press("k")
  tab.pointer_up()
  tab.click("Done")
  expect heard() == "moo9~7~12~7n " and stored_songbook(tab) == tune
}

fn invites(tab: BrowserTab) -> Bool {
  is_said = tab.is_visible(invitation)
  expect tab.count(css(".pressable .face")) == Int(is_said)
  is_said
}

test "the page invites a press just when one would work" {
  tab = open_with_twinkles_tune("")
  expect invites(tab)
  tab.click("Listen")
  expect invites(tab)
  write_own_words(tab, "guud night")
  expect not invites(tab)
  record(tab, "as")
  for button in ["Record this line", "Record a tune"] {
    expect invites(tab)
    tab.click(button)
    expect not invites(tab)
    tab.click("Done")
  }

  expect invites(tab)
}

test "the invitation sits under the face at any width, and doesn't move it" {
  tab = open_page()
  for width in [320, 340, 360, 390, 520, 768, 1000, 1280] {
    tab.resize(width, 800)
    (moon, words) = (tab.bounding_box(face), tab.bounding_box(css(".moon p")))
    expect words.y >= moon.y + moon.height and not tab.overflows_horizontally(css(".moon p"))
    expect tab.bounding_boxes(css("#lyric, .voices, .dial")).all(it => not it.overlaps(words))
  }

  before = tab.bounding_box(face)
  tab.click("My own")
  expect not invites(tab) and tab.bounding_box(face) == before
}
