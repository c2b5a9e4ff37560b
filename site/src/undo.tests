// The Undo that a change offers.
import test_tabs { BrowserTab, css }
import ./changes { make, open_two_tabs, typed_or_undoable_changes, undoable_changes }
import ./songs { Title }
import ./speaker { Speaker }
import ./steps {
  SilentSpeaker, open_page, open_with_twinkles_tune, stored_song, upcoming, words_field, write,
  write_own_words,
}

with test_tabs, Speaker = SilentSpeaker {}

test "a song can be restored, and that can be undone" {
  tab = open_page()
  expect not tab.is_visible("Restore the original")
  write(tab, "lah lah")
  tab.click("Restore the original")
  expect upcoming(tab) == ["Twing"]
  tab.click("Brahms")
  tab.click("Undo")
  expect upcoming(tab) == ["Lu"]
  tab.click("Twinkle")
  expect tab.value(words_field) == "lah lah"
}

test "Undo doesn't erase a verse that was typed in another tab" {
  (first, second) = (open_page(), open_page())
  write(first, "my moon")
  first.click("Respell")
  expect first.is_visible("Undo")
  write(second, "migh moon, migh star")
  if first.is_visible("Undo") { first.click("Undo") }
  expect second.value(words_field) == "migh moon, migh star"
}

test "words that Restore replaced can be got back after typing in another song" {
  tab = open_with_twinkles_tune("lah lah")
  tab.click("Restore the original")
  write_own_words(tab, "loo")
  tab.click("Undo")
  tab.click("Twinkle")
  expect tab.value(words_field) == "lah lah"
}

test "Restore during a recording doesn't lose the parent's words" {
  tab = open_with_twinkles_tune("lah lah")
  tab.click("Record a tune")
  tab.key_down("j")
  if tab.is_enabled("Restore the original") { tab.click("Restore the original") }
  if tab.is_visible("Undo") { tab.click("Undo") }
  expect tab.value(words_field) == "lah lah"
}

// The newest toast is drawn first.
fn press_undo(tab: BrowserTab, is_oldest: Bool = true) {
  place = if is_oldest { "last" } else { "first" }
  tab.click(css(".toast:{place}-of-type button", showing: "Undo"))
}

test "Undo puts back what its change replaced, unless that would erase later work" {
  (tab, other_tab) = open_two_tabs()
  before = stored_song(tab, :twinkle)
  make(tab, each(undoable_changes), "j")
  first = stored_song(tab, :twinkle)

  // A second change follows, of any kind, in either tab and to either song.
  (change, which) = (each(typed_or_undoable_changes), each(Title.twinkle, Title.brahms))
  later_tab = if each(true, false) { tab } else { other_tab }
  later_tab.click(which.label)
  unchanged = stored_song(tab, which)
  make(later_tab, change, "k")
  (second, brahms) = (stored_song(tab, :twinkle), stored_song(tab, :brahms))

  has_later_undo =
    later_tab == tab and undoable_changes.has(change) and stored_song(tab, which) != unchanged
  if tab.count(css(".toast")) > Int(has_later_undo) { press_undo(tab) }

  last = stored_song(tab, :twinkle)
  expect last.words == if second.words == first.words { before.words } else { second.words }
  expect last.tune == if second.tune == first.tune { before.tune } else { second.tune }
  expect stored_song(tab, :brahms) == brahms
}

test "a button that's pressed during a recording can be undone, and so can the recording" {
  (tab, _) = open_two_tabs()
  before = stored_song(tab, :twinkle)
  tab.click("Record a tune")
  tab.key_down("j")
  button = each("Respell", "Restore the original", "Brahms", "Done")
  if tab.is_enabled(button) { tab.click(button) }
  if tab.is_visible("Done") { tab.click("Done") }

  is_oldest_first = each(true, false)
  while tab.count(css(".toast")) > 0 { press_undo(tab, is_oldest: is_oldest_first) }

  expect stored_song(tab, :twinkle) == before
}
