// What a finger lands on, on a small touch screen.
import test_tabs { BoundingBox, BrowserTab, css, open_blank_tab, role, wait }
import ./keyboard
import ./speaker { Speaker }
import ./steps {
  SilentSpeaker, heard, listen_by_line, record, skip_frames, stored_keys, twinkle_lines, write,
  write_own_words,
}

with test_tabs, Speaker = SilentSpeaker {}

const piano = css(".piano")

fn open_phone(width: Int, height: Int) -> BrowserTab {
  tab = open_blank_tab()
  tab.add_touch_screen()
  tab.resize(width, height)
  tab.visit("/")
  skip_frames(tab)
  tab
}

fn scrolled(tab: BrowserTab) -> F64 { -tab.bounding_box(css("main")).y }

fn scroll_to(tab: BrowserTab, top: F64) {
  tab.hover(piano)
  tab.scroll_by(piano, 0.0, top - scrolled(tab))
  expect scrolled(tab) == top
}

// Taps each letter's key, 20 px above its bottom edge.
fn tap_keys(tab: BrowserTab, letters: Str) {
  for letter in letters.chars {
    pitch = keyboard.pitch_of_code("Key{letter}") else panic("the letter has a key")
    key = css(".key:nth-child({pitch + 1})")
    box = tab.bounding_box(key)
    tab.finger_down(key, box.width / 2.0, box.height - 20.0)
    tab.finger_up()
  }
}

fn bottom(box: BoundingBox) -> F64 { box.y + box.height }

fn expect_clear_notice(tab: BrowserTab, text: Str, screen_height: Int) {
  expect tab.is_visible(text)
  newest = tab.bounding_box(css(".toast:first-child", showing: text))
  list = tab.bounding_box(css(".toasts"))
  expect 0.0 <= list.y <= newest.y and bottom(newest) <= bottom(list) <= F64(screen_height)
  expect not list.overlaps(tab.bounding_box(piano))
}

test "a tune's last note doesn't press Undo, and nor does the next" {
  set_time_limit(120s)
  tab = open_phone(360, 640)
  tab.tap("My own")
  write(tab, "guud night moon")
  tab.tap("Record a tune")
  scroll_to(tab, 0.0)
  last = each("K", "A")
  tap_keys(tab, "GG{last}")
  expect_clear_notice(tab, "Your tune is recorded.", 640)
  tap_keys(tab, "K")
  expect heard().ends_with("n guu12d ") and listen_by_line(tab) == "G G {last}"
  tab.tap("Undo")
  expect tab.is_disabled("Listen")
}

test "a line's last note doesn't press Undo" {
  set_time_limit(120s)
  tab = open_phone(360, 640)
  write_own_words(tab, "guud night moon")
  record(tab, "asd")
  tab.tap("Dismiss")
  tab.tap("Record this line")
  scroll_to(tab, 0.0)
  tap_keys(tab, "GGK")
  expect_clear_notice(tab, "Line 1 is recorded.", 640)
  tab.reload()
  expect listen_by_line(tab) == "G G K"
  tab.tap("Bring back earlier tune")
  expect listen_by_line(tab) == "A S D"
}

// Phones, upright and on their sides, a tablet and a laptop.
const screens = [(320, 568), (390, 844), (844, 390), (568, 320), (768, 1024), (1000, 600)]

// The scroll positions that put the piano at the screen's foot, in its middle and at its head.
fn piano_scrolls(tab: BrowserTab, screen_height: Int) -> List<F64> {
  box = tab.bounding_box(piano)
  spare = F64(screen_height) - box.height
  furthest = tab.bounding_box(css("main")).height.floor() - F64(screen_height)
  [spare, spare / 2.0, 0.0].map(it => (box.y + scrolled(tab) - it).round().clamp(0.0, furthest))
}

test "wherever the piano is, the newest notice is in view, and none covers a key" {
  set_time_limit(120s)
  (width, height) = each(screens)
  tab = open_phone(width, height)

  // Each song keeps its own Undo, so these two stay beside the recordings' notices.
  for song in ["Brahms", "My own"] {
    tab.press_in(role(:tab, song), "enter")
    write(tab, "love")
    tab.press_in("Respell", "enter")
    expect_clear_notice(tab, "The words are respelled.", height)
  }

  for top in piano_scrolls(tab, height) {
    for letter in ["G", "K"] {
      tab.press_in("Record a tune", "enter")
      scroll_to(tab, top)
      tap_keys(tab, letter)
      expect_clear_notice(tab, "Your tune is recorded.", height)
    }
  }
}

test "a notice stays clear of the piano as the window changes size" {
  set_time_limit(120s)
  tab = open_phone(1280, 800)
  write_own_words(tab, "guud night moon")
  record(tab, "asd")

  // The piano stays just where it was between the last two.
  for (width, height) in [(844, 390), (360, 660), (360, 360)] {
    tab.resize(width, height)
    scroll_to(tab, 300.0)
    expect_clear_notice(tab, "Your tune is recorded.", height)
  }
}

// Taps the middle of a button, and after a pause the same spot on the screen, whatever is there.
fn tap_twice(tab: BrowserTab, label: Str, pause: Duration) {
  box = tab.bounding_box(label)
  for _ in 0..2 {
    tab.finger_down(css("main"), box.x + box.width / 2.0, box.y + box.height / 2.0 + scrolled(tab))
    tab.finger_up()
    wait(pause)
  }
}

test "two taps on Back one take back two notes, and play none" {
  set_time_limit(120s)
  tab = open_phone(390, 844)
  tab.tap("Record a tune")
  tap_keys(tab, "AAGG")
  tap_twice(tab, "Back one", 500ms)
  expect heard() == "twi0ng ku0l twi7ng ku7l " and scrolled(tab) == 0.0
  tab.tap("Done")
  expect stored_keys(tab, :twinkle) == "AA" and scrolled(tab) == 0.0
}

test "two taps on Back one don't reach an earlier syllable, on a page that's scrolled down" {
  set_time_limit(120s)
  tab = open_phone(390, 664)
  melody = twinkle_lines.join("").replace(" ", "")
  tab.tap("Record a tune")
  scroll_to(tab, 250.0)
  tap_keys(tab, melody[..20])
  tap_twice(tab, "Back one", 1s)
  expect scrolled(tab) == 250.0
  tab.tap("Done")
  expect stored_keys(tab, :twinkle) == melody[..18]
}

test "Start over and Record this line leave the page where it is" {
  tab = open_phone(390, 844)
  tab.tap(each("Start over", "Record this line"))
  expect scrolled(tab) == 0.0
}

test "no step of a recording moves the piano, wherever the page is scrolled to" {
  set_time_limit(120s)
  tab = open_phone(390, 664)
  write_own_words(tab, "guud night moon")
  record(tab, "asd")
  tab.tap("Dismiss")
  for top in 90..=450 by 90 {
    scroll_to(tab, F64(top))
    place = tab.bounding_box(piano)
    for label in ["Record this line", "Back one", "Done", "Record a tune", "Start over", "Done"] {
      tab.tap(label)
      expect (top, label, tab.bounding_box(piano)) == (top, label, place)
    }
  }
}
