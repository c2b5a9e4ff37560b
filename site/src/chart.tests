import test_tabs { css, wait }
import ./speaker { Speaker }
import ./steps { SilentSpeaker, heard, open_with_twinkles_tune, upcoming }

with test_tabs, Speaker = SilentSpeaker {}

test "the chart sings its sounds without moving the lyric" {
  tab = open_with_twinkles_tune("hush now")
  expect tab.count(css(".tile")) == 42
  tab.click("oo as in moon")
  wait(1s)
  tab.click("dh as in the")
  wait(1s)
  tab.click("ng as in sing")
  wait(1s)
  expect heard() == "oo4 dhah4 ah4ng "
  expect upcoming(tab) == ["hush"]
}

test "the chart never cuts off a key that's held" {
  tab = open_with_twinkles_tune("hush now")
  tab.click("oo as in moon")
  tab.key_down("a")
  wait(1s)
  tab.click("ee as in sleep")
  wait(1s)
  expect heard() == "oo4hu0"
}
