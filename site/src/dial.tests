import test_tabs { css }
import ./speaker { Speaker }
import ./steps { SilentSpeaker, heard, open_with_twinkles_tune, words_field }

with test_tabs, Speaker = SilentSpeaker {}

test "the dial changes what's shown and sung, and never what was typed" {
  tab = open_with_twinkles_tune("Tuk mee")
  tab.press_in("Generation", "right")
  expect tab.texts(css(".dial")) == ["As sung by Your child u and o swap."]
  tab.press("right")
  expect tab.texts(css(".dial")) == ["As sung by Your grandchild Now t and d swap too."]
  expect tab.texts(css(".sung")) == ["Dok", "mee"]
  expect tab.texts(css(".drifted")) == ["D", "o"]
  expect tab.texts(css(".typed")) == ["Tuk", "mee"]
  expect tab.value(words_field) == "Tuk mee"
  tab.press("a")
  expect heard() == "do0k "
}

test "the dial stops at each end, and turning it back restores the song" {
  tab = open_with_twinkles_tune("sleep")
  tab.press_in("Generation", "end")
  tab.press("right")
  expect tab.texts(css(".sung")) == ["shrayf"] and tab.count(css(".passed")) == 13
  tab.press("home")
  tab.press("left")
  expect tab.texts(css(".syllable")) == ["sleep"] and tab.count(css(".passed")) == 1
}

test "a syllable that's held while the dial turns ends as it began" {
  tab = open_with_twinkles_tune("sleep")
  tab.key_down("a")
  tab.press_in("Generation", "end")
  tab.key_up("a")
  tab.press("a")
  expect heard() == "slee0p shray0f "
}

test "the dial follows a drag, and stops when it's let go" {
  tab = open_with_twinkles_tune("sleep")
  tab.point_at("Generation", 0.0, -30.0)
  tab.pointer_down()
  expect tab.attribute("Generation", "aria-valuenow") == "6"
  tab.point_at("Generation", 30.0, 0.0)
  tab.point_at("Generation", -2.0, 30.0)
  tab.pointer_up()
  tab.point_at("Generation", -30.0, 0.0)
  expect tab.attribute("Generation", "aria-valuenow") == "10"
}
