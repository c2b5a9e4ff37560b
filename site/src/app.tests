import test_tabs { css, open_tab, wait }
import ./steps { sounding, write }

// These tests use the browser's own audio, and its full frame rate.
with test_tabs

test "the voice loads, and the first key sings the first syllable" {
  tab = open_tab("/")
  tab.key_down("a")
  wait(300ms)
  expect sounding(tab) == ["Twing"] and tab.count(css(".alert")) == 0
}

test "the page fits a phone, a tablet and a laptop, even with a very long word" {
  tab = open_tab("/")
  write(tab, "m".repeat(60))
  for width in [340, 390, 520, 768, 820, 1000, 1130, 1280] {
    tab.resize(width, 800)
    expect not tab.overflows_horizontally(css("html, #lyric, .hints, .controls, .desk"))
  }
}

test "random use breaks nothing" {
  set_time_limit(120s)
  open_tab("/").run_random_steps(40)
}
