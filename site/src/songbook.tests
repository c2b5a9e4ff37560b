// What the browser stores, through reloads and in several tabs.
import test_tabs { css }
import ./changes { make, open_two_tabs, tune_button, typed_or_undoable_changes }
import ./speaker { Speaker }
import ./steps {
  SilentSpeaker, listen, open_own_song, open_page, open_with_twinkles_tune, record, stored_song,
  stored_songbook, upcoming, words_field, write,
}

with test_tabs, Speaker = SilentSpeaker {}

test "each song keeps its own words, even after a reload" {
  tab = open_with_twinkles_tune("lah lah")
  tab.click("My own")
  expect tab.value(words_field) == ""
  write(tab, "guud night")
  tab.reload()
  expect tab.value(words_field) == "guud night"
  tab.click("Twinkle")
  expect tab.value(words_field) == "lah lah"
}

test "two tabs can write different songs at once" {
  (first, second) = (open_page(), open_page())
  second.click("My own")
  write(first, "lah")
  write(second, "loo")
  expect first.value(words_field) == "lah"
  first.click("My own")
  expect first.value(words_field) == "loo"
}

test "words can still be sung when the browser can't save them" {
  tab = open_page()
  tab.set_storage_full(true)
  write(tab, "lah loo")
  expect tab.texts(css(".syllable")) == ["lah", "loo"]
}

test "a tab that's left alone saves nothing, whatever it was in the middle of" {
  (tab, left_alone) = open_two_tabs()
  match each("Record a tune", "Listen", "Hand it down", "Respell") {
    "Record a tune" => {
      left_alone.click("Record a tune")
      left_alone.key_down("j")
    }
    button => left_alone.click(button)
  }

  // The same change is made to the same songbook in a browser where nothing else is going on.
  (quiet, _) = open_two_tabs(browser: "phone")
  quiet.store(:local, "songbook", stored_songbook(tab))
  change = each(typed_or_undoable_changes)
  make(tab, change, "k")
  make(quiet, change, "k")
  expect stored_song(tab, :twinkle) == stored_song(quiet, :twinkle)
}

test "a tab that missed a recording doesn't lose either tune by typing" {
  tab = open_own_song("guud night migh moon", "asdf")
  missed = stored_songbook(tab)
  record(tab, "k")
  tab.click("Done")
  newest = stored_songbook(tab)

  // A frozen tab isn't told what the others save.
  tab.store(:local, "songbook", missed)
  tab.store(:local, "songbook", newest, is_heard: false)
  write(tab, "lah loo")
  expect listen(tab) == "KK"
  tab.click(tune_button)
  expect listen(tab) == "AS~D~F"
}

test "the dial and the voice outlast a change of song, but only the song outlasts a reload" {
  tab = open_page()
  chosen = css(".voices [aria-pressed=true], .dial h2, [role=tab][aria-selected=true]")
  tab.press_in("Generation", "right")
  tab.click("Deep")
  tab.click("Brahms")
  expect tab.texts(chosen) == ["Deep", "Your child", "Brahms"]
  tab.reload()
  expect tab.texts(chosen) == ["Warm", "You", "Brahms"] and upcoming(tab) == ["Lu"]
}
