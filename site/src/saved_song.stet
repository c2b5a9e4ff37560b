// A song as the browser keeps it. Each tune is one list of phrases, with the sizes of its lines
// beside it, so that a tab that's still running the page from before tunes had lines can read it
// too.
import json { Json }
import ./lines { LineSize, line_sizes_of }
import ./songs { Song, Title, original }
import ./tune { Phrase, Tune, all_phrases, cut_into_lines, fit_note_for_note, melody_sizes }

pub type SavedSong {
  words: Text,
  tune: List<Phrase>,
  tune_lines: List<LineSize> = [],
  earlier_words: Text = "",
  earlier_tune: List<Phrase> = [],
  earlier_tune_lines: List<LineSize> = [],
}

pub SavedSong is Json

pub fn SavedSong.new(song: Song) -> SavedSong {
  SavedSong {
    words: song.words,
    tune: all_phrases(song.tune),
    tune_lines: melody_sizes(song.tune),
    earlier_words: song.earlier_words,
    earlier_tune: all_phrases(song.earlier_tune),
    earlier_tune_lines: melody_sizes(song.earlier_tune),
  }
}

pub fn SavedSong.song(self) -> Song {
  Song {
    words: @words,
    tune: with_lines(@tune, @tune_lines, @words),
    earlier_words: @earlier_words,
    earlier_tune: with_lines(@earlier_tune, @earlier_tune_lines, @words),
  }
}

// A tune that has no lines gets them here, and they're saved with the next change to its song.
fn with_lines(saved: [Phrase], sizes: [LineSize], words: Str) -> Tune {
  // Only storage that was edited by hand can have a phrase with no notes, which can't be sung.
  phrases = saved.filter(it => not it.notes.is_empty())
  if phrases.is_empty() or not sizes.is_empty() { return cut_into_lines(phrases, sizes) }
  for title in Title.all {
    if all_phrases(original(title).tune) == phrases { return original(title).tune }
  }

  fit_note_for_note(phrases, line_sizes_of(words))
}
