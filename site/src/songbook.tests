import test_tabs { css, open_tab }
import ./speaker { Speaker }
import ./steps { SilentSpeaker, upcoming, words_field, write }

with test_tabs, Speaker = SilentSpeaker {}

test "each song keeps its own words, even after a reload" {
  tab = open_tab("/")
  write(tab, "lah lah")
  tab.click("My own")
  expect tab.value(words_field) == ""
  write(tab, "guud night")
  tab.reload()
  expect tab.value(words_field) == "guud night"
  tab.click("Twinkle")
  expect tab.value(words_field) == "lah lah"
}

test "two tabs can write different songs at once" {
  (first, second) = (open_tab("/"), open_tab("/"))
  second.click("My own")
  write(first, "lah")
  write(second, "loo")
  expect first.value(words_field) == "lah"
  first.click("My own")
  expect first.value(words_field) == "loo"
}

test "a song can be restored, and that can be undone" {
  tab = open_tab("/")
  expect not tab.is_visible("Restore the original")
  write(tab, "lah lah")
  tab.click("Restore the original")
  expect upcoming(tab) == ["Twing"]
  tab.click("Brahms")
  tab.click("Undo")
  expect upcoming(tab) == ["Lu"]
  tab.click("Twinkle")
  expect tab.value(words_field) == "lah lah"
}

test "words can still be sung when the browser can't save them" {
  tab = open_tab("/")
  tab.set_storage_full(true)
  write(tab, "lah loo")
  expect tab.texts(css(".syllable")) == ["lah", "loo"]
}

test "a star marks the keys for the next syllable" {
  tab = open_tab("/")
  for key in ["A", "A", "G", "G", "H"] {
    expect tab.texts(css(".key.due b")) == [key]
    tab.press("s")
  }

  tab.click("Brahms")
  tab.click(css(".syllable", text: "dight,"))
  expect tab.texts(css(".key.due b")) == ["H"] and tab.texts(css(".key.carried b")) == ["G"]
}

test "Undo doesn't erase a verse that was typed in another tab" {
  (first, second) = (open_tab("/"), open_tab("/"))
  write(first, "my moon")
  first.click("Respell")
  expect first.is_visible("Undo")
  write(second, "migh moon, migh star")
  if first.is_visible("Undo") { first.click("Undo") }
  expect second.value(words_field) == "migh moon, migh star"
}
