import test_tabs { BoundingBox, BrowserTab, css, wait }
import ./speaker { Speaker }
import ./steps { SilentSpeaker, draw_every_frame, heard, mouth_shapes, open_with_twinkles_tune }

with test_tabs, Speaker = SilentSpeaker {}

fn opening_for_next_syllable(tab: BrowserTab) -> BoundingBox {
  tab.key_down("g")
  wait(400ms)
  box = tab.bounding_box(css(".opening"))
  tab.key_up("g")
  box
}

test "the lips don't close on the p of sleep until the last key is up" {
  tab = open_with_twinkles_tune("sleep")
  draw_every_frame(tab)
  tab.key_down("a")
  expect mouth_shapes(tab) == ["behind_teeth", "l", "ee"]
  tab.key_down("g")
  tab.key_up("a")
  expect mouth_shapes(tab) == ["ee"]
  expect tab.texts(css(".sounding .closing")) == ["p"] and heard() == "slee0~7~7"
  tab.key_up("g")
  expect mouth_shapes(tab) == ["lips", "rest"]
  expect heard() == "slee0~7~7p "
}

test "the mouth is tall for ah, wide for ee and small for oo" {
  tab = open_with_twinkles_tune("ah ee oo")
  draw_every_frame(tab)
  ah = opening_for_next_syllable(tab)
  ee = opening_for_next_syllable(tab)
  oo = opening_for_next_syllable(tab)
  expect ah.height > 2.0 * ee.height and ah.height > 2.0 * oo.height
  expect ee.width > ah.width > 2.0 * oo.width
}

test "a flagged spelling isn't sung, and no words are hummed" {
  (words, shape) = each(("coo", "oo"), ("", "lips"))
  tab = open_with_twinkles_tune(words)
  draw_every_frame(tab)
  tab.key_down("a")
  expect mouth_shapes(tab) == [shape]
}
