// What a finger lands on, on a small touch screen.
import test_tabs { BoundingBox, BrowserTab, css, open_blank_tab, wait }
import ./keyboard
import ./speaker { Speaker }
import ./steps { SilentSpeaker, heard, listen_by_line, record, write }

with test_tabs, Speaker = SilentSpeaker {}

const piano = css(".piano")

fn open_phone(width: Int, height: Int) -> BrowserTab {
  tab = open_blank_tab()
  tab.add_touch_screen()
  tab.resize(width, height)
  tab.visit("/")
  tab.set_frame_rate(4)
  tab
}

fn open_own_words(width: Int, height: Int) -> BrowserTab {
  tab = open_phone(width, height)
  tab.tap("My own")
  write(tab, "guud night moon")
  tab
}

fn scrolled(tab: BrowserTab) -> F64 { -tab.bounding_box(css("main")).y }

fn scroll_to(tab: BrowserTab, top: F64) {
  tab.hover(piano)
  tab.scroll_by(piano, 0.0, top - scrolled(tab))
  expect scrolled(tab) == top
}

// Taps each letter's key, 20 px above its bottom edge.
fn tap_keys(tab: BrowserTab, letters: Str) {
  for letter in letters.chars {
    pitch = keyboard.pitch_of_code("Key{letter}") else panic("the letter has a key")
    key = css(".key:nth-child({pitch + 1})")
    box = tab.bounding_box(key)
    tab.finger_down(key, box.width / 2.0, box.height - 20.0)
    tab.finger_up()
  }
}

fn expect_clear_notice(tab: BrowserTab, text: Str, screen_height: Int) {
  expect tab.is_visible(text)
  notice = tab.bounding_box(css(".toast", showing: text))
  expect 0.0 <= notice.y and notice.y + notice.height <= F64(screen_height)
  expect tab.bounding_boxes(css(".toast")).filter(it => it.overlaps(tab.bounding_box(piano))) == []
}

test "a tune's last note doesn't press Undo, and nor does the next" {
  tab = open_own_words(360, 640)
  tab.tap("Record a tune")
  scroll_to(tab, 0.0)
  last = each("K", "A")
  tap_keys(tab, "GG{last}")
  expect_clear_notice(tab, "Your tune is recorded.", 640)
  tap_keys(tab, "K")
  expect heard().ends_with("n guu12d ") and listen_by_line(tab) == "G G {last}"
  tab.tap("Undo")
  expect tab.is_disabled("Listen")
}

test "a line's last note doesn't press Undo" {
  tab = open_own_words(360, 640)
  record(tab, "asd")
  tab.tap("Dismiss")
  tab.tap("Record this line")
  scroll_to(tab, 0.0)
  tap_keys(tab, "GGK")
  expect_clear_notice(tab, "Line 1 is recorded.", 640)
  tab.reload()
  expect listen_by_line(tab) == "G G K"
  tab.tap("Bring back earlier tune")
  expect listen_by_line(tab) == "A S D"
}
