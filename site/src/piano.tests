import test_tabs { css, wait }
import ./speaker { Speaker }
import ./steps {
  SilentSpeaker, click_syllable, heard, keys_down, open_with_twinkles_tune, sounding, upcoming,
  words_field, write,
}

with test_tabs, Speaker = SilentSpeaker {}

test "each press sings the next syllable, and the song goes round" {
  tab = open_with_twinkles_tune("hush baybee")
  for syllable in ["hush", "bay", "bee", "hush"] {
    expect upcoming(tab) == [syllable] and sounding(tab) == []
    tab.key_down("g")
    expect sounding(tab) == [syllable] and keys_down(tab) == ["G"]
    tab.key_up("g")
  }
}

test "overlapping and repeating keys stay on one syllable" {
  tab = open_with_twinkles_tune("hush baybee")
  tab.key_down("a")
  tab.key_repeat("a")
  tab.key_down("e")
  expect keys_down(tab) == ["A", "E"]
  tab.key_up("a")
  expect sounding(tab) == ["hush"] and keys_down(tab) == ["E"]
  tab.key_up("e")
  expect sounding(tab) == [] and upcoming(tab) == ["bay"]
}

test "typing and the browser's shortcuts don't play" {
  tab = open_with_twinkles_tune("hush baybee")
  tab.press("ctrl+a")
  expect upcoming(tab) == ["hush"]
  tab.focus(words_field)
  tab.key_down("s")
  expect keys_down(tab) == []
}

test "a key that's released in the text field still comes up" {
  tab = open_with_twinkles_tune("hush baybee")
  tab.key_down("a")
  tab.focus(words_field)
  tab.key_up("a")
  expect keys_down(tab) == []
}

test "leaving the window lets go of the keys" {
  tab = open_with_twinkles_tune("hush baybee")
  tab.key_down("a")
  tab.hide()
  tab.show()
  expect keys_down(tab) == [] and upcoming(tab) == ["bay"]
}

test "Backspace, Escape, a click and new words each move the place" {
  tab = open_with_twinkles_tune("hush now baybee")
  click_syllable(tab, "bee")
  expect upcoming(tab) == ["bee"]
  tab.press("a")
  tab.press("backspace")
  expect upcoming(tab) == ["bee"]
  tab.press("escape")
  tab.press("backspace")
  expect upcoming(tab) == ["hush"]
  tab.press("a")
  write(tab, "goh too sleep")
  expect upcoming(tab) == ["goh"]
}

test "a pointer slides from key to key on one syllable" {
  tab = open_with_twinkles_tune("hush baybee")
  white = tab.bounding_box(css(".piano")).width / 11.0
  tab.point_at(css(".piano"), white * 0.9, 120.0)
  expect keys_down(tab) == []
  tab.pointer_down()
  expect keys_down(tab) == ["A"]
  tab.point_at(css(".piano"), white * 0.9, 20.0)
  expect keys_down(tab) == ["W"] and sounding(tab) == ["hush"]
  tab.point_at(css(".piano"), white * 0.9, -200.0)
  tab.pointer_up()
  expect keys_down(tab) == [] and upcoming(tab) == ["bay"]
}

test "two fingers and a key hold a syllable until the last lets go" {
  tab = open_with_twinkles_tune("hush baybee")
  tab.finger_down(css(".piano"), 10.0, 120.0)
  tab.finger_down(css(".piano"), 30.0, 120.0, finger: 2)
  tab.key_down("d")
  tab.finger_up()
  tab.key_up("d")
  expect keys_down(tab) == ["A"] and sounding(tab) == ["hush"]
  tab.cancel_touch()
  expect sounding(tab) == [] and upcoming(tab) == ["bay"]
}

test "a long lyric scrolls to keep the next syllable in view" {
  tab = open_with_twinkles_tune("ah\n".repeat(20))
  for _ in 0..18 { tab.press("a") }

  wait(100ms)
  expect tab.bounding_box(css(".upcoming")).overlaps(tab.bounding_box(css("#lyric")))
}

test "the two rows of letters climb a semitone at a time" {
  tab = open_with_twinkles_tune("ah")
  var expected = ""
  for pitch, letter in "awsedftgyhujkolp;'".char_list() {
    tab.press("{letter}")
    expected += "ah{pitch} "
  }

  expect heard() == expected
}

test "Command lets go of a key, and its repeats don't start another syllable" {
  tab = open_with_twinkles_tune("hush")
  tab.key_down("a")
  tab.key_down("meta")
  tab.key_up("meta")
  tab.key_repeat("a")
  expect heard() == "hu0sh "
}

test "Command doesn't let go of a key that the mouse is holding" {
  tab = open_with_twinkles_tune("hush")
  tab.point_at(css(".piano"), 10.0, 120.0)
  tab.pointer_down()
  tab.press("meta")
  expect heard() == "hu0"
  tab.pointer_up()
  expect heard() == "hu0sh "
}
