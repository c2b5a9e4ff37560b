// The ★ and the ☆, which show the keys to play.
import test_tabs { wait }
import ./speaker { Speaker }
import ./steps {
  SilentSpeaker, click_syllable, heard, hollow_starred, open_page, open_twinkle_with_first_line,
  open_with_twinkles_tune, play_keys, starred,
}

with test_tabs, Speaker = SilentSpeaker {}

test "a star marks the keys for the next syllable" {
  tab = open_page()
  for key in ["A", "A", "G", "G", "H"] {
    expect starred(tab) == [key]
    tab.press("s")
  }

  tab.click("Brahms")
  click_syllable(tab, "dight,")
  expect starred(tab) == ["H"] and hollow_starred(tab) == ["G"]
}

test "the star moves on when the tune is hummed with no words" {
  tab = open_with_twinkles_tune("")
  play_keys(tab, "aa")
  expect starred(tab) == ["G"]
}

test "the stars show the notes that a short line's last syllable carries" {
  tab = open_twinkle_with_first_line("Twingkul, twingkul, moon,")
  click_syllable(tab, "moon,")
  expect starred(tab) == ["H"] and hollow_starred(tab) == ["G"]
  tab.key_down("h")
  expect starred(tab) == ["H"] and hollow_starred(tab) == ["G"]
  tab.key_up("h")
  expect starred(tab) == ["F"] and hollow_starred(tab) == []
}

test "following the star, and then Listen from there, plays the tune, however many words it has" {
  (words, pitches) =
    each(("", "0 0 7 7 9 "), ("m", "0 0 0 0~0"), ("m m", "0 0 0 0~7"), ("m m m m", "0 0 7 7~9"))
  tab = open_with_twinkles_tune(words)
  for _ in 0..3 { tab.press(starred(tab)[0].lower_ascii()) }

  tab.click("Listen")
  wait(1200ms)
  expect heard().replace("m", "") == pitches
}
