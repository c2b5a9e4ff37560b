// Each way to change a song, and what the song keeps of whatever it replaces.
import ./lines { line_sizes_of }
import ./songs { Song }
import ./tune { Melody, Tune, all_phrases, fit_note_for_note, melody_for, with_melody }

pub type Revision =
  | set_words(Text)  // By typing, or by Respell.
  | record(Tune)
  | record_line(line: Size, melody: Melody, line_count: Size)  // The words had that many lines.
  | fit_note_for_note
  | restore(original: Song)
  | bring_back_words
  | bring_back_tune
  | undo(before: Song, after: Song)

pub fn can_bring_back_words(song: Song) -> Bool {
  claim result == (revised(song, :bring_back_words) != song)

  not song.earlier_words.is_blank() and song.earlier_words != song.words
}

pub fn can_bring_back_tune(song: Song) -> Bool {
  claim result == (revised(song, :bring_back_tune) != song)

  not song.earlier_tune.is_empty() and song.earlier_tune != song.tune
}

pub fn revised(song: Song, revision: Revision) -> Song {
  spec may_replace_words = revision is :restore(_) | :bring_back_words
  spec may_replace_tune = revision is :restore(_)
    | :record(_)
    | :record_line(_, _, _)
    | :fit_note_for_note
    | :bring_back_tune

  claim never panics

  // Each revision does its job.
  claim match revision {
    :set_words(words) => result.words == words
    :record(tune) => result.tune == tune
    :record_line(line, melody, _) => result.tune.get(line) == melody
    :fit_note_for_note => result.tune == fitted_tune(song)
    :restore(original) => result.words == original.words and result.tune == original.tune
    :bring_back_words => song.earlier_words.is_blank() or result.words == song.earlier_words
    :bring_back_tune => song.earlier_tune.is_empty() or result.tune == song.earlier_tune
    :undo(_, _) => true
  }

  // It leaves the rest alone, and a song keeps just what was replaced, unless that was nothing.
  claim if revision is :record(_) | :record_line(_, _, _) | :fit_note_for_note | :bring_back_tune {
    result.words == song.words
  }

  claim if revision is :set_words(_) | :bring_back_words { result.tune == song.tune }
  claim if revision is not :undo(_, _) {
    is_kept = may_replace_words and result.words != song.words and not song.words.is_blank()
    result.earlier_words == if is_kept { song.words } else { song.earlier_words }
  }

  claim if revision is not :undo(_, _) {
    is_kept = may_replace_tune and result.tune != song.tune and not song.tune.is_empty()
    result.earlier_tune == if is_kept { song.tune } else { song.earlier_tune }
  }

  match revision {
    :set_words(words) => Song { ..song, words }
    :record(tune) => with_tune(song, tune)
    :record_line(line, melody, line_count) => {
      // Typing may have ended the recording, and so added lines or removed some for a while.
      count = max(line_count, line_sizes_of(song.words).size)
      with_tune(song, with_melody(song.tune, line, melody, count))
    }
    :fit_note_for_note => with_tune(song, fitted_tune(song))
    :restore(original) => with_tune(with_words(song, original.words), original.tune)
    :bring_back_words if not song.earlier_words.is_blank() => with_words(song, song.earlier_words)
    :bring_back_tune if not song.earlier_tune.is_empty() => with_tune(song, song.earlier_tune)
    :bring_back_words | :bring_back_tune => song
    :undo(before, after) => undone(song, before, after)
  }
}

// Only an Undo can put a tune out of reach in one step. For words, so can typing and Respell.
pub proof fn one_slip_loses_nothing(song: Song, slip: Revision) {
  require slip is not :undo(_, _)

  spec after = revised(song, slip)

  claim if not song.tune.is_empty() and after.tune != song.tune {
    revised(after, :bring_back_tune).tune == song.tune
  }

  claim if slip is not :set_words(_) and not song.words.is_blank() and after.words != song.words {
    revised(after, :bring_back_words).words == song.words
  }
}

pub proof fn recording_a_line_leaves_the_others(
  song: Song,
  line: Size,
  melody: Melody,
  count: Size,
) {
  require not song.tune.is_empty()

  spec after = revised(song, :record_line(line, melody, count))

  claim every other in 0..max(count, line_sizes_of(song.words).size) {
    other == line or melody_for(after.tune, other) == melody_for(song.tune, other)
  }
}

// An Undo that comes at once puts back the earlier versions too.
pub proof fn undo_leaves_no_trace(song: Song, revision: Revision) {
  spec after = revised(song, revision)

  claim revised(after, :undo(song, after)) == song
}

fn fitted_tune(song: Song) -> Tune {
  fit_note_for_note(all_phrases(song.tune), line_sizes_of(song.words))
}

fn with_words(song: Song, words: Str) -> Song {
  is_kept = words != song.words and not song.words.is_blank()
  Song { ..song, words, earlier_words: if is_kept { song.words } else { song.earlier_words } }
}

fn with_tune(song: Song, tune: Tune) -> Song {
  is_kept = tune != song.tune and not song.tune.is_empty()
  Song { ..song, tune, earlier_tune: if is_kept { song.tune } else { song.earlier_tune } }
}

// Whatever has changed since, in this tab or another, is newer work and stays. If the words or the
// tune stay, so does their earlier version, which is then the only way back.
fn undone(now: Song, before: Song, after: Song) -> Song {
  var song = copy now
  if now.words == after.words {
    song.words = before.words
    if now.earlier_words == after.earlier_words { song.earlier_words = before.earlier_words }
  }

  if now.tune == after.tune {
    song.tune = before.tune
    if now.earlier_tune == after.earlier_tune { song.earlier_tune = before.earlier_tune }
  }

  song
}
