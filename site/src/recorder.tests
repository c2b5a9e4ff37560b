import test_tabs { css, wait }
import ./speaker { Speaker }
import ./steps {
  SilentSpeaker, click_syllable, heard, heard_during, listen, listen_by_line, listen_to_the_end,
  open_own_song, open_page, open_with_twinkles_tune, play_keys, record, starred, stored_keys,
  upcoming, words_field, write, write_own_words,
}

with test_tabs, Speaker = SilentSpeaker {}

test "README.md's example runs as shown" {
  tab = open_page()
  write_own_words(tab, "guud night\nmigh moon")
  expect tab.is_visible("4 syllables, all on the chart.")
  record(tab, "gdsa")
  expect tab.is_visible("Your tune is recorded.")
  expect heard_during(() => listen_to_the_end(tab)) == "guu7d nigh4t migh2 moo0n "
}

test "a parent types a song, records its tune, and hears it the next night" {
  tab = open_page()
  tab.click("My own")
  expect tab.is_disabled("Listen") and tab.is_disabled("Record a tune")
  write(tab, "guud night")
  record(tab, "g")
  tab.key_down("d")
  tab.key_down("a")
  tab.key_up("d")
  wait(2s)
  tab.key_up("a")
  expect tab.is_visible("Your tune is recorded.")

  played = "guu7d nigh4~0~0t "
  expect heard() == played
  tab.reload()
  tab.click("Listen")
  wait(1800ms)
  expect heard() == played + "guu7d nigh4~0"
  wait(1s)
  expect heard() == played + "guu7d nigh4~0t "
}

test "a recording of nothing keeps the old tune" {
  tab = open_with_twinkles_tune("guud night")
  tab.click("Record a tune")
  tab.click("oo as in moon")
  tab.click("Done")
  expect starred(tab) == ["A"]
}

test "undoing a recording brings back the old tune, and keeps newer words" {
  tab = open_with_twinkles_tune("night")
  record(tab, "j")
  expect starred(tab) == ["J"]
  write(tab, "moon")
  tab.click("Undo")
  expect starred(tab) == ["A"] and upcoming(tab) == ["moon"]
}

test "a wrong note can be taken back, but a syllable can't be skipped" {
  tab = open_with_twinkles_tune("guud night moon")
  record(tab, "j")
  tab.press("backspace")
  tab.press("k")
  click_syllable(tab, "moon")
  expect upcoming(tab) == ["night"]
  tab.click("Done")
  expect starred(tab) == ["K"]
}

test "opening another song ends the recording, which stays with its own song" {
  tab = open_with_twinkles_tune("guud night")
  tab.click("Record a tune")
  tab.key_down("j")
  tab.click("Brahms")
  expect starred(tab) == ["D"] and tab.is_visible("Record a tune")
  tab.click("Twinkle")
  expect starred(tab) == ["J"]
}

test "a tune that has fewer lines than the words goes round again" {
  tab = open_with_twinkles_tune("guud night\nmoon")
  record(tab, "jk")
  tab.click("Done")
  click_syllable(tab, "moon")
  expect starred(tab) == ["J"]
}

test "a syllable that's held when recording starts goes on, and isn't recorded" {
  tab = open_with_twinkles_tune("moon sun")
  click_syllable(tab, "sun")
  tab.key_down("a")
  tab.click("Record a tune")
  tab.key_down("s")
  tab.key_up("a")
  expect heard() == "su0~2~2"
  tab.key_up("s")
  expect heard() == "su0~2~2n " and upcoming(tab) == ["moon"] and tab.is_visible("Done")
  tab.press("j")
  tab.click("Done")
  expect starred(tab) == ["J"]
}

test "a syllable that's held when recording ends goes on, and is recorded up to then" {
  tab = open_with_twinkles_tune("moon sun")
  tab.click("Record a tune")
  tab.key_down("j")
  wait(2s)
  tab.click("Done")
  wait(2s)
  expect heard() == "moo11"
  tab.key_up("j")
  tab.click("Listen")
  wait(1800ms)
  expect heard() == "moo11n moo11n su11"
  wait(400ms)
  expect heard() == "moo11n moo11n su11n "
}

test "a recording that's left open doesn't replace a tune that's made in another tab" {
  forgotten = open_with_twinkles_tune("moon sun")
  record(forgotten, "j")
  tab = open_page()
  record(tab, "kl")
  write(tab, "moon star")
  expect starred(tab) == ["K"]
}

test "typing ends a recording, and keeps what was played" {
  tab = open_with_twinkles_tune("moon sun")
  record(tab, "j")
  write(tab, "moon star")
  expect tab.is_visible("Your tune is recorded.") and starred(tab) == ["J"]
}

test "a recording can still be finished after another tab has erased the words" {
  tab = open_with_twinkles_tune("moon sun")
  record(tab, "j")
  write(open_page(), "")
  tab.click("Done")
  expect starred(tab) == ["J"]
}

test "a reload drops an unfinished recording, and the old tune stays" {
  tab = open_own_song("guud night migh moon", "asdf")
  record(tab, "k")
  tab.reload()
  expect listen(tab) == "ASDF" and not tab.is_visible("Bring back earlier tune")
}

// The steps that go back from the second syllable to the first.
type WayBack = backspace | escape | back_one | start_over | tile

test "a recording whose only note is taken back leaves the tune alone, and says nothing" {
  tab = open_own_song("guud night migh moon", "asdf")
  record(tab, "k")
  match each(WayBack.all) {
    :backspace => tab.press("backspace")
    :escape => tab.press("escape")
    :back_one => tab.click("Back one")
    :start_over => tab.click("Start over")
    :tile => click_syllable(tab, "guud")
  }

  tab.click("Done")
  expect not tab.is_visible("Your tune is recorded.")
  expect not tab.is_visible("Bring back earlier tune")
  expect not tab.is_visible("Bring back earlier words")
  expect listen(tab) == "ASDF"
}

test "going back erases the notes from that syllable on" {
  tab = open_own_song("guud night migh moon", "asdf")
  record(tab, "ghk")
  tab.press("backspace")
  tab.click("Done")
  expect listen(tab) == "GHHH"
  record(tab, "ghk")
  click_syllable(tab, "night")
  tab.click("Done")
  expect listen(tab) == "GGGG"
}

test "a held note that's taken back sings on until it's released, and isn't recorded" {
  tab = open_own_song("guud night migh moon", "asdf")
  record(tab, "g")
  tab.key_down("h")
  tab.press("backspace")
  wait(1s)
  expect heard().ends_with("guu7d nigh9")
  tab.key_up("h")
  expect heard().ends_with("guu7d nigh9t ")
  tab.click("Done")
  expect listen(tab) == "GGGG"
}

test "taking back the last syllable while it's held keeps the recording open" {
  tab = open_own_song("guud night migh moon", "asdf")
  record(tab, "ghj")
  tab.key_down("k")
  tab.press("backspace")
  tab.key_up("k")
  expect tab.is_visible("Done") and upcoming(tab) == ["moon"]
  tab.press("l")
  expect listen(tab) == "GHJL"
}

test "a change of words in another tab erases no notes, not even one that's held" {
  tab = open_own_song("guud night migh moon", "asdf")
  record(tab, "g")
  tab.key_down("h")
  wait(2s)
  write(open_page(), "lah loo")
  tab.key_up("h")
  tab.click("Done")
  tab.click("Listen")
  wait(1800ms)
  expect heard().ends_with("lah7 loo9")
}

test "Esc in the words leaves them, and the recording goes on" {
  tab = open_page()
  words = tab.value(words_field)
  record(tab, "asdfgh")
  tab.click(words_field)
  tab.press("escape")
  expect upcoming(tab) == ["star,"]
  tab.press("j")
  tab.click("Done")
  expect stored_keys(tab, :twinkle) == "ASDFGHJ" and tab.value(words_field) == words
}

test "Esc anywhere else starts a recording over" {
  tab = open_page()
  record(tab, "as")
  tab.press("escape")
  tab.press("j")
  tab.click("Done")
  expect stored_keys(tab, :twinkle) == "J"
}

test "leaving the words changes nothing, whatever is going on and however long Esc is held" {
  set_time_limit(120s)
  tab = open_with_twinkles_tune("guud night migh moon")
  start = each("Record a tune", "Record this line", "Listen", "")
  if start != "" { tab.click(start) }
  if start != "Listen" { tab.press("g") }
  tab.click(words_field)
  before = (tab.texts(css(".controls")), upcoming(tab), heard())
  tab.key_down("escape")
  for _ in 0..3 { tab.key_repeat("escape") }
  tab.key_up("escape")
  expect (tab.texts(css(".controls")), upcoming(tab), heard()) == before
  tab.press("h")
  if tab.is_visible("Done") { tab.click("Done") }
  expect heard().ends_with("nigh9t ")
  expect listen_by_line(tab) == if start.starts_with("Record") { "G H H H" } else { "A A G G~H~G" }
}

test "clicking the song that's already open doesn't end a recording" {
  tab = open_own_song("guud night migh moon", "asdf")
  record(tab, "gh")
  tab.click("My own")
  expect tab.is_visible("Done") and upcoming(tab) == ["migh"]
  play_keys(tab, "jk")
  expect listen(tab) == "GHJK"
}
