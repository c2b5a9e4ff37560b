// Record this line.
import test_tabs { BrowserTab, css, wait }
import ./speaker { Speaker }
import ./steps {
  SilentSpeaker, click_syllable, fit_button, heard, line_button, listen_by_line, marks,
  open_own_song, open_page, open_with_twinkles_tune, play_keys, record_line, twinkle_with, upcoming,
  words_field, write, write_own_words,
}

with test_tabs, Speaker = SilentSpeaker {}

const four_lines = "guud night\nmigh moon\n\nhush now dhen\nsleep"
const going_round = "A S / D F / A S S / D~F"

fn open_four_lines() -> BrowserTab {
  tab = open_own_song("guud night\nmigh moon", "asdf")
  write(tab, four_lines)
  tab
}

fn lit(tab: BrowserTab) -> Text { tab.texts(css(".in-recorded-line")).join(" ") }

test "one line is recorded from its start, even where the tune was going round" {
  tab = open_four_lines()
  record_line(tab, "now", "gh")
  expect lit(tab) == "hush now dhen" and tab.has_text(css(".hints"), "Recording line 3.")
  tab.press("j")
  expect heard().ends_with("hu7sh now9 dhe11n ") and upcoming(tab) == ["hush"]
  expect tab.is_visible("Line 3 is recorded.") and not tab.is_visible("Done")
  expect lit(tab) == ""
  tab.reload()
  expect listen_by_line(tab) == "A S / D F / G H J / D~F"
  tab.click("Bring back earlier tune")
  expect listen_by_line(tab) == going_round
}

test "a line's notes can be taken back, and a short melody is shared out" {
  set_time_limit(120s)
  tab = open_page()
  tab.click(css(".syllable:nth-of-type(10)", text: "wun"))
  tab.click(line_button)
  play_keys(tab, "kl")
  tab.press("escape")
  tab.press("backspace")
  expect tab.count(css(".syllable.upcoming:nth-of-type(8)")) == 1 and upcoming(tab) == ["How"]
  tab.click("Done")
  expect tab.count(css(".toast")) == 0 and not tab.is_visible("Restore the original")
  tab.click(line_button)
  play_keys(tab, "kl")
  tab.click("Done")
  expect upcoming(tab) == ["How"] and marks(tab) == ["7 syllables, tune has 2"]
  expect listen_by_line(tab) == twinkle_with(1, "K L L L L L L")
}

test "a click can't leave the line, and one before it takes back all its notes" {
  tab = open_four_lines()
  record_line(tab, "hush", "g")
  click_syllable(tab, "sleep")
  expect upcoming(tab) == ["now"]
  click_syllable(tab, "moon")
  expect upcoming(tab) == ["hush"]
  tab.click("Done")
  expect tab.count(css(".toast")) == 0
}

test "a line's recording can be undone" {
  tab = open_four_lines()
  record_line(tab, "night", "gh")
  expect listen_by_line(tab) == "G H / D F / A S S / D~F"
  tab.click("Undo")
  expect listen_by_line(tab) == going_round and not tab.is_visible("Bring back earlier tune")
}

test "the button needs words and a tune, and nothing being recorded" {
  tab = open_with_twinkles_tune("")
  expect tab.is_disabled(line_button)
  write(tab, "lah")
  tab.click(each("Record a tune", line_button))
  expect tab.is_disabled(line_button) and tab.is_disabled(fit_button)
  tab.click("Done")
  expect tab.is_enabled(line_button)
  write_own_words(tab, "lah")
  expect tab.is_disabled(line_button)
}

test "a syllable that's held as a line's recording starts goes on, and isn't recorded" {
  tab = open_four_lines()
  click_syllable(tab, each("moon", "now"))
  tab.key_down("k")
  held = heard()
  tab.click(line_button)
  wait(1s)
  expect heard() == held
  tab.key_up("k")
  expect upcoming(tab) == ["hush"]
  tab.press("g")
  tab.click("Done")
  expect listen_by_line(tab) == "A S / D F / G G G / D~F"
}

test "typing ends a line's recording, and the lines that it adds or removes keep their melodies" {
  tab = open_four_lines()
  record_line(tab, "guud", "g")
  if each(true, false) {
    tab.paste(words_field, "\nlah loo")
    expect listen_by_line(tab) == "G G / D F / A S S / D~F / A S"
  } else {
    write(tab, "guud")
    write(tab, four_lines)
    expect listen_by_line(tab) == "G G / D F / A S S / D~F"
  }
}

test "a line's recording keeps a line that another tab has recorded meanwhile" {
  tab = open_four_lines()
  record_line(tab, "hush", "g")
  record_line(open_page(), "migh", "kl")
  tab.click("Done")
  expect listen_by_line(tab) == "A S / K L / G G G / D~F"
}

test "a line's notes outlast another tab's changes to the words, even if the line goes" {
  (tab, other_tab) = (open_four_lines(), open_page())
  record_line(tab, "hush", "gh")
  write(other_tab, "guud\nmoon\nhush\nsleep")
  click_syllable(tab, "sleep")
  expect upcoming(tab) == ["hush"]
  write(other_tab, "guud night")
  expect tab.is_visible("Line 3 has gone from the words. Press Done.")
  tab.press("k")
  tab.click("Done")
  write(tab, four_lines)
  expect listen_by_line(tab) == "A S / D F / G H H / D~F"
}
