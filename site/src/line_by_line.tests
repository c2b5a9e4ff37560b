// The page sings each line to its own melody.
import test_tabs { becomes_true, css, wait }
import ./speaker { Speaker }
import ./steps {
  SilentSpeaker, fit_button, heard, listen_by_line, listen_by_syllable, marks, open_own_song,
  open_twinkle_with_first_line, open_with_twinkles_tune, record, twinkle_lines, twinkle_with,
  words_field, write, write_own_words,
}

with test_tabs, Speaker = SilentSpeaker {}

test "a first line of any length keeps its time, and the other lines keep their melodies" {
  set_time_limit(120s)
  (last_words, keys) = each(
    ("litul Rohzee,", "A A G G H H G G"),
    ("litul Ohliveeu,", "A A G G H H G G G G"),
    ("moon,", "A A G G H~G"),
  )
  tab = open_twinkle_with_first_line("Twingkul, twingkul, {last_words}")
  tab.click("Listen")
  wait(5110ms)
  expect not heard().contains("how")
  wait(20ms)
  expect heard().ends_with("how5")
  expect listen_by_line(tab) == twinkle_with(0, keys)
}

test "a closing consonant waits for the last note that's carried" {
  tab = open_twinkle_with_first_line("Twingkul, twingkul, moon,")
  tab.click(each("Listen", "Hand it down"))
  wait(4980ms)
  expect heard() == "twi0ng ku0l twi7ng ku7l moo9~9~7"
  wait(20ms)
  expect heard() == "twi0ng ku0l twi7ng ku7l moo9~9~7n "
}

test "a recording has the lines of its words, and goes round for more" {
  tab = open_own_song("guud night\nmigh moon", "asdf")
  write(tab, "guud night\nmigh moon\n\nhush now dhen\nsleep")
  expect listen_by_line(tab) == "A S / D F / A S S / D~F"
  expect marks(tab) == ["3 syllables, tune has 2", "1 syllable, tune has 2"]
}

test "a recording that stops early has lines as far as it was played" {
  expect listen_by_line(open_own_song("guud night migh moon", "gh")) == "G H H H"
  expect listen_by_line(open_own_song("guud night\nmigh moon\nsleep tight", "ghj"))
    == "G H / J J / G H"
}

test "a recording that typing ends has the lines of the words that it was played on" {
  tab = open_own_song("guud night\nmigh moon", "asdf")
  record(tab, "ghj")
  write(tab, "guud night migh\nmoon")
  expect listen_by_line(tab) == "G H H / J"
}

test "only the line that changed is marked, until its words are put back" {
  tab = open_twinkle_with_first_line("Twingkul, twingkul, litul Rohzee,")
  expect marks(tab) == ["8 syllables, tune has 7"] and tab.is_visible("Restore the original")
  expect tab.texts(css(".syllable:has(+ .mismatch)")) == ["zee,"]
  write(tab, tab.value(words_field).replace("Rohzee", "star"))
  expect marks(tab) == [] and not tab.is_visible("Restore the original")
}

test "nothing is marked without words, or without a tune" {
  tab = open_with_twinkles_tune("")
  expect marks(tab) == []
  write_own_words(tab, "guud night")
  expect marks(tab) == []
}

test "a mark sits between its line and the next, on a phone too" {
  tab = open_twinkle_with_first_line("Twingkul, twingkul, litul Ohliveeu,")
  tab.resize(each(340, 1280), 800)
  (tiles, mark) = (tab.bounding_boxes(css(".syllable")), tab.bounding_box(css(".mismatch")))
  expect tiles[9].y + tiles[9].height <= mark.y and mark.height < 20.0
  expect 0.0 < tiles[10].y - (mark.y + mark.height) < 12.0
  expect not tab.overflows_horizontally(css("html, #lyric"))
}

test "in the saved sound, a longer line takes the time that it does in the original" {
  tab = open_with_twinkles_tune("Twingkul, twingkul, litul {each("star", "Rohzee", "Ohliveeu")}")
  tab.click("Save the sound")
  expect becomes_true(5s, () => tab.downloads().size == 1)

  // The line's 5,120 ms are followed by a second's tail, at 64 bytes each.
  expect tab.downloads()[0].body.size == 44 + 6120 * 64
}

test "a line that was only broken in two can be fitted note for note, and that can be undone" {
  tab = open_own_song("guud night migh moon", "asdf")
  expect not tab.is_visible(fit_button)
  write(tab, "guud night\nmigh moon")
  expect listen_by_line(tab) == "A S~D~F / A S~D~F"
  tab.click(fit_button)
  expect listen_by_line(tab) == "A S / D F"
  expect marks(tab) == [] and not tab.is_visible(fit_button)
  is_undone = each(true, false)
  if not is_undone { tab.reload() }
  tab.click(if is_undone { "Undo" } else { "Bring back earlier tune" })
  expect listen_by_line(tab) == "A S~D~F / A S~D~F"
  expect tab.is_visible("Bring back earlier tune") == not is_undone
}

test "fitting keeps the notes that are left over" {
  set_time_limit(120s)
  tab = open_with_twinkles_tune("lah loo")
  expect listen_by_line(tab) == "A A~G~H~G"
  tab.click(fit_button)
  expect listen_by_line(tab) == "A A"
  write(tab, "")
  expect listen_by_syllable(tab).join(" ") == twinkle_lines.join(" ")
}

test "the tune can't be fitted during a recording" {
  tab = open_with_twinkles_tune("lah loo")
  expect tab.is_enabled(fit_button)
  tab.click("Record a tune")
  expect tab.is_disabled(fit_button)
}

test "fitting doesn't end a syllable that's held, and the keys play on" {
  tab = open_with_twinkles_tune("moon sun")
  tab.key_down("a")
  tab.click(fit_button)
  expect heard() == "moo0"
  tab.key_up("a")
  tab.press("s")
  expect heard() == "moo0n su2n "
}
