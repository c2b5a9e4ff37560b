// Words with nothing to sing, on the page. lines.tests and syllables.tests try how they split.
import test_tabs { css }
import ./speaker { Speaker }
import ./steps {
  SilentSpeaker, heard, listen_by_line, marks, open_page, open_twinkle_with_first_line, record,
  record_line, tap_moon, upcoming, write, write_own_words,
}

with test_tabs, Speaker = SilentSpeaker {}

test "a symbol that stands alone takes no tap, and leaves the words on their notes" {
  (line, flagged) = each(
    ("Twingkul / twingkul, litul star,", "/"),
    ("1. Twingkul, twingkul, litul star 🌙", "1 🌙"),
  )
  tab = open_twinkle_with_first_line(line)
  tap_moon(tab, times: 7)
  expect heard() == "twi0ng ku0l twi7ng ku7l li9 tu9l star7 "
  expect upcoming(tab) == ["How"] and marks(tab) == []
  expect tab.texts(css(".unknown")).join(" ") == flagged
  expect tab.texts(css(".flags b")).join(" ") == flagged
}

test "a line of symbols is blank, and a verse's number is drawn on its own line" {
  set_time_limit(120s)
  tab = open_page()
  write_own_words(tab, "guud night\n* * *\n2. shh moon")
  record(tab, "asdf")
  expect tab.is_visible("Your tune is recorded.") and marks(tab) == []
  expect listen_by_line(tab) == "A S / D F"
  expect heard() == "guu0d nigh2t sh4h moo5n ".repeat(2)
  expect tab.texts(css("br + .syllable")) == ["2. shh"]
  record_line(tab, "2. shh", "")
  expect tab.has_text(css(".hints"), "Recording line 2.")
  tab.click("Done")
  write(tab, "/ 🌙")
  expect tab.texts(css(".syllable")) == ["/ 🌙"] and tab.texts(css(".unknown")) == ["/", "🌙"]
  tab.press("escape")
  tab.press("g")
  expect heard().ends_with("moo5n m7 ")
}
