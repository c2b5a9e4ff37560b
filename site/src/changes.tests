// The ways to change a song, which the tests of storage, Undo and earlier versions share.
import json
import test_tabs { BrowserTab }
import ./saved_song { SavedSong }
import ./songbook { Saved }
import ./songs { Song, Title, original }
import ./steps { fit_button, open_page, write }

pub const words_button = "Bring back earlier words"
pub const tune_button = "Bring back earlier tune"

// Each way to change a song.
pub type Change =
  | write(Text)
  | respell
  | restore
  | record
  | record_line
  | fit
  | bring_back_words
  | bring_back_tune

pub const undoable_changes: List<Change> = [:respell, :restore, :record, :record_line, :fit]

pub const typed_or_undoable_changes: List<Change> =
  [Change.write("my star")].list() + undoable_changes

// Both songs have words and a tune of the parent's own, so that any change has something to lose.
pub fn open_two_tabs(browser: Str = "laptop") -> (BrowserTab, BrowserTab) {
  (first, second) = (open_page(browser: browser), open_page(browser: browser))
  own = Song { words: "my moon", tune: [original(:rock_a_bye).tune[0][..3].list()] }
  changed = Map.of([Title.twinkle, Title.brahms], it => (Text(it.name), SavedSong(own)))
  first.store(:local, "songbook", json.encode(Saved { changed }))
  (first, second)
}

// A recording is of one note, on this key.
pub fn make(tab: BrowserTab, change: Change, key: Str) {
  match change {
    :write(words) => write(tab, words)
    :respell => if tab.is_visible("Respell") { tab.click("Respell") }
    :restore => if tab.is_visible("Restore the original") { tab.click("Restore the original") }
    :fit => if tab.is_visible(fit_button) { tab.click(fit_button) }
    :record | :record_line => {
      tab.click(if change == :record { "Record a tune" } else { "Record this line" })
      tab.key_down(key)
      tab.click("Done")
      tab.key_up(key)
    }
    :bring_back_words => tab.click(words_button)
    :bring_back_tune => tab.click(tune_button)
  }
}
