// The song that's open, and the changes to each song, which the browser keeps.
import json { Json }
import storage
import widgets/toasts
import ./arrangement { find_mismatches }
import ./lines { line_sizes }
import ./recorder
import ./revisions { Revision, revised }
import ./saved_song { SavedSong }
import ./songs { Song, Title, original }
import ./syllables { Syllable, split_syllables }

pub data Saved { last_opened: Title = :twinkle, changed: Map<Text, SavedSong> = Map() }
pub Saved is Json

live saved = storage.slot("songbook", Saved {})

// This is a var of its own so that another tab can't switch songs under the player.
pub var title = @saved.value.last_opened
pub live song = find(@title)
pub live words = @song.words
pub live has_tune = not @song.tune.is_empty()
pub live syllables: List<Syllable> = if @words.is_blank() { [] } else { split_syllables(@words) }
pub live typed_line_sizes = line_sizes(@syllables)
pub live mismatches = find_mismatches(@song.tune, @typed_line_sizes)

fn Saved.find(self, title: Title) -> Song { @changed.get(title.name)?.song() else original(title) }

fn find(title: Title) -> Song { @saved.value.find(title) }

pub fn open(title: Title) {
  if title != @title { recorder.finish() }
  @title = title
  @saved.change(it => it.last_opened = title)
}

// Changes the open song, and offers no Undo.
pub fn revise(revision: Revision) { _ = save(@title, revision) }

pub action revise_with_undo(title: Title, revision: Revision, notice: Text) {
  // Each change has its own Undo.
  overlap if running

  before = save(title, revision)
  undo = Revision.undo(before, revised(before, revision))
  is_pressed = await race(
    () => await toasts.show_with_button(notice, "Undo"),
    () => {
      // The offer goes once there's nothing left for it to put back.
      await until revised(find(title), undo) == find(title)
      false
    },
  )

  if is_pressed { _ = save(title, undo) }
}

// Revises the song as it was last saved, which this tab may not have heard, and returns that.
fn save(title: Title, revision: Revision) -> Song {
  before = @saved.change(it => {
    newest = it.find(title)
    it.changed[title.name] = SavedSong(revised(newest, revision))
    newest
  })

  // New words end a recording only if they come from this tab. Otherwise one that had been
  // forgotten could replace a tune with nobody there to see it.
  if title == @title and @words != before.words { recorder.finish() }
  before
}
