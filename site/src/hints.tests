import test_tabs { css }
import ./speaker { Speaker }
import ./steps { SilentSpeaker, open_page, write }

with test_tabs, Speaker = SilentSpeaker {}

test "the hint says what to do with a tune, without one, and while recording one" {
  tab = open_page()
  shown = css(".hints p")
  expect tab.texts(shown) == ["Follow the ★, a key to a syllable. Overlap keys to carry a vowel."]
  tab.click("My own")
  expect tab.texts(shown) == ["Each key sings a syllable. Type your words, then record a tune."]
  write(tab, "lah")
  tab.click("Record a tune")
  expect tab.texts(shown) == ["Recording. Play a key for each syllable, at your own pace."]
}
