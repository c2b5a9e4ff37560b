import test_tabs { css, wait }
import ./speaker { Speaker }
import ./steps {
  SilentSpeaker, click_syllable, heard, keys_down, open_own_song, open_page,
  open_with_twinkles_tune, upcoming, write,
}

with test_tabs, Speaker = SilentSpeaker {}

test "Listen sings the words to the tune, in time, and stops when they end" {
  tab = open_with_twinkles_tune("guud night moon")
  tab.click("Listen")
  wait(1500ms)
  expect heard() == "guu0d nigh0t moo7" and keys_down(tab) == ["G"]
  wait(4s)
  expect heard() == "guu0d nigh0t moo7~7~9~9~7n " and tab.is_visible("Listen")
}

test "a slur in the tune stays on one syllable" {
  tab = open_page()
  tab.click("Brahms")
  click_syllable(tab, "dight,")
  tab.click("Listen")
  wait(1800ms)
  expect heard() == "digh9~7t wi2"
}

test "whatever interrupts the tune closes its word, and ends it" {
  tab = open_with_twinkles_tune("guud night moon")
  tab.click("Listen")
  match each("Pause", "Start over", "Brahms", "typing") {
    "typing" => write(tab, "o")
    button => tab.click(button)
  }

  wait(2s)
  expect heard() == "guu0d " and keys_down(tab) == [] and tab.is_visible("Listen")
}

test "a player takes over from the tune at the next syllable" {
  tab = open_with_twinkles_tune("guud night moon")
  tab.click("Listen")
  tab.key_down("d")
  wait(2s)
  expect heard() == "guu0d nigh4" and upcoming(tab) == ["moon"]
}

test "with no words, the whole tune is hummed" {
  tab = open_with_twinkles_tune("")
  tab.click("Listen")
  wait(40s)
  expect heard().starts_with("m0 m0 m7 ") and heard().count("m") == 42
}

test "handed down, each generation sings a line" {
  tab = open_own_song("tuk\nsleep", "aa")
  tab.click("Hand it down")
  wait(10s)
  expect heard().strip_prefix("tu0k slee0p ")
    == "tu0k slee0p do0k slee0p do0k slay0p do0k slay0f do0k shlay0f do0ch shlay0f do0ch "
  expect tab.is_visible("Your 10× great-grandchild") and tab.is_visible("Hand it down")
}

test "the chosen voice is the one that sings" {
  tab = open_with_twinkles_tune("ah")
  tab.click("Deep")
  tab.press("a")
  expect Speaker.play.calls[0].args.timbre == :deep
}

test "the tune goes on when the person leaves the window" {
  tab = open_with_twinkles_tune("moon sun")
  tab.click("Listen")
  tab.hide()
  expect heard() == "moo0"
  wait(1s)
  expect heard() == "moo0n su0"
}

test "a tune waits for a held key, and then begins at the next syllable" {
  tab = open_with_twinkles_tune("moon sun star")
  tab.key_down("a")
  tab.click(each("Listen", "Hand it down"))
  wait(2s)
  expect heard() == "moo0" and keys_down(tab) == ["A"] and tab.is_visible("Pause")
  tab.key_up("a")
  expect heard() == "moo0n su0"
}

test "a waiting tune can be stopped without ending the held syllable" {
  tab = open_with_twinkles_tune("moon sun star")
  tab.key_down("a")
  tab.click("Listen")
  tab.click(each("Pause", "Start over", "Brahms", "oo as in moon"))
  expect heard() == "moo0" and keys_down(tab) == ["A"]
  tab.key_up("a")
  wait(2s)
  expect heard() == "moo0n "
}

test "a key that overlaps a held one stops a waiting tune, and carries the vowel" {
  tab = open_with_twinkles_tune("moon sun star")
  tab.key_down("a")
  tab.click("Listen")
  tab.key_down("s")
  expect heard() == "moo0~2" and upcoming(tab) == ["sun"] and tab.is_visible("Listen")
}

test "leaving the window lets go of the key that a tune is waiting for" {
  tab = open_with_twinkles_tune("moon sun star")
  tab.key_down("a")
  tab.click("Listen")
  tab.hide()
  expect heard() == "moo0n su0"
}

test "handing it down from the last generation starts again from the first" {
  tab = open_with_twinkles_tune("tuk")
  tab.press_in("Generation", "end")
  tab.click("Hand it down")
  expect heard() == "tu0" and tab.is_visible("You")
}

test "a blank line at the top doesn't turn the dial in the middle of the first word" {
  tab = open_with_twinkles_tune("\nbubu")
  tab.click("Hand it down")
  wait(1s)
  expect heard() == "bu0 bu0"
}

test "a slide to another key stops a waiting tune, and a move within a key doesn't" {
  tab = open_with_twinkles_tune("moon sun star")
  white = tab.bounding_box(css(".piano")).width / 11.0
  tab.point_at(css(".piano"), white * 0.3, 120.0)
  tab.pointer_down()
  tab.press_in("Listen", "enter")
  expect heard() == "moo0" and tab.is_visible("Pause")
  tab.point_at(css(".piano"), white * 0.7, 120.0)
  expect heard() == "moo0" and tab.is_visible("Pause")
  tab.point_at(css(".piano"), white * 1.5, 120.0)
  expect heard() == "moo0~2" and tab.is_visible("Listen")
  tab.pointer_up()
  wait(2s)
  expect heard() == "moo0~2n " and upcoming(tab) == ["sun"]
}

test "the chart stops a tune, which then goes on from the next syllable" {
  tab = open_with_twinkles_tune("guud night moon")
  tab.click("Listen")
  tab.click("oo as in moon")
  wait(2s)
  expect heard() == "guu0d oo4 " and upcoming(tab) == ["night"]
  tab.click("Listen")
  expect heard() == "guu0d oo4 nigh0"
}

test "handing it down begins at the dial's generation, and stops after the last" {
  tab = open_own_song("star\nlah", "as")
  for _ in 0..10 { tab.press_in("Generation", "right") }

  expect tab.is_visible("Your 8× great-grandchild")
  tab.click("Hand it down")
  wait(10s)
  expect heard().strip_prefix("star0 lah2 ") == "shdar0 lah2 shdor0 "
  expect tab.is_visible("Your 10× great-grandchild") and tab.is_visible("Hand it down")
  expect tab.texts(css(".upcoming .typed")) == ["lah"]
}

test "Listen takes over from Hand it down at the next syllable, and leaves the dial" {
  tab = open_with_twinkles_tune("tuk\nhush up\nsun")
  tab.click("Hand it down")
  wait(5300ms)
  expect heard().ends_with("k ho5") and tab.texts(css(".sounding .sung")) == ["hosh"]
  expect tab.is_visible("Your child")
  tab.click("Listen")
  wait(15s)
  expect heard().split_in(ascii_set("~0123456789")).join("") == "tuk hosh op son "
  expect tab.is_visible("Your child") and tab.is_visible("Listen")
}
