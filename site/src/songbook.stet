// The song that's open, and the changes to each song, which the browser keeps.
import json { Json }
import storage
import widgets/toasts
import ./recorder
import ./songs { Song, Title, original }
import ./syllables { Syllable, split_syllables }

data Saved { last_opened: Title = :twinkle, changed: Map<Text, Song> = Map() }
Saved is Json

live saved = storage.slot("songbook", Saved {})

// This is a var of its own so that another tab can't switch songs under the player.
pub var title = @saved.value.last_opened
pub live song = find(@title)
pub live words = @song.words
pub live syllables: List<Syllable> = if @words.is_blank() { [] } else { split_syllables(@words) }

pub fn find(title: Title) -> Song { @saved.value.changed.get(title.name) else original(title) }

pub fn open(title: Title) {
  if title != @title { recorder.finish() }
  @title = title
  @saved.change(it => it.last_opened = title)
}

pub fn set_words(words: Str) { save(@title, Song { ..@song, words }) }

pub action replace_song(title: Title, song: Song, notice: Text) {
  // Each change has its own Undo, which is the only way back to what it replaced.
  overlap if running

  before = find(title)
  save(title, song)
  is_pressed = await race(
    () => await toasts.show_with_button(notice, "Undo"),
    () => {
      // The offer goes once there's nothing left for it to put back.
      await until undone(find(title), before, song) == find(title)
      false
    },
  )

  if is_pressed { save(title, undone(find(title), before, song)) }
}

// Words or a tune that have changed since, in this tab or another, are newer work and are kept.
fn undone(now: Song, before: Song, after: Song) -> Song {
  Song {
    words: if now.words == after.words { before.words } else { now.words },
    tune: if now.tune == after.tune { before.tune } else { now.tune },
  }
}

// New words end a recording only if they come from this tab. Otherwise one that had been forgotten
// could replace a tune with nobody there to see it.
fn save(title: Title, song: Song) {
  has_new_words = title == @title and song.words != @words
  @saved.change(it => it.changed[title.name] = copy song)
  if has_new_words { recorder.finish() }
}
