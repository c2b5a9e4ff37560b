// A tune has a melody for each line, and a melody has a phrase for each syllable.
import json { Json }
import ./lines { LineSize, total }
import ./singer { Pitch }

pub const longest_note = 10_000

pub type Milliseconds = Int where 0 <= it <= longest_note

pub data Note { pitch: Pitch, length: Milliseconds }
pub Note is Json

// The notes that carry one vowel, and the breath that follows them.
pub data Phrase { notes: List<Note>, breath: Milliseconds }
pub Phrase is Json

pub fn have_notes(phrases: [Phrase]) -> Bool { phrases.all(it => it.notes.size > 0) }

pub type Melody = List<Phrase> where it.size > 0 and have_notes(it)
pub type Tune = List<Melody>

spec fn joined(tune: [Melody]) -> [Phrase] { tune.flat_map(it => it) }

pub fn all_phrases(tune: [Melody]) -> List<Phrase> {
  claim result == joined(tune) and have_notes(result)

  tune.flat_map(it => it)
}

pub fn melody_sizes(tune: [Melody]) -> List<LineSize> { tune.map(it => LineSize(it.size)) }

// A tune that runs out of lines goes round again, as it would for a second verse.
pub fn melody_for(tune: [Melody], line: Size) -> read Melody? {
  if tune.is_empty() { none } else { tune[line % tune.size] }
}

// A tune that was going round is written out to this many lines, so that each keeps its melody.
// If another tab has undone the whole tune, the new melody is the only one that there is.
pub fn with_melody(tune: [Melody], line: Size, melody: Melody, line_count: Size) -> Tune {
  claim melody_for(result, line) == melody

  // No other line's melody changes, whether it's in the words or only in the tune.
  claim every other in 0..max(tune.size, line_count) {
    if other != line and not tune.is_empty() {
      melody_for(result, other) == melody_for(tune, other)
    }
  }

  count = max(tune.size, max(line_count, line + 1))
  List.filled_by(count, at => {
    if at != line and melody_for(tune, at) is some(kept) { kept } else { melody }
  })
}

// The lines go as far as the phrases do, and phrases that are left over become one more line.
pub fn cut_into_lines(phrases: [Phrase], sizes: [LineSize]) -> Tune {
  require have_notes(phrases)
  claim joined(result) == phrases
  claim result.size <= sizes.size + 1
  claim every line in 0..result.size - 1 { result[line].size == sizes[line] }
  claim if phrases.size >= total(sizes) {
    result.size >= sizes.size and every line, size in sizes { result[line].size == size }
  }

  var tune = List<Melody>(), rest = phrases
  while not rest.is_empty() {
    invariant tune.size <= sizes.size + Int(rest.is_empty())
    invariant every line in 0..tune.size - Int(rest.is_empty()) { tune[line].size == sizes[line] }
    invariant if phrases.size >= total(sizes) {
      rest.size >= total(sizes[min(tune.size, sizes.size)..])
        and every line in 0..min(tune.size, sizes.size) { tune[line].size == sizes[line] }
    }

    size = min(sizes.get(tune.size) else rest.size, rest.size)
    tune.push(rest[..size].list())
    rest = rest[size..]
  }

  tune
}

// Deals out a phrase to each syllable, going round if they run out.
pub fn fit_note_for_note(phrases: [Phrase], sizes: [LineSize]) -> Tune {
  require have_notes(phrases)

  spec dealt = joined(result)

  // No phrase is lost, and no line is left to mark.
  claim if not phrases.is_empty() {
    dealt.size == max(phrases.size, total(sizes))
      and (every at, phrase in dealt { phrase == phrases[at % phrases.size] })
      and result.size >= sizes.size
      and every line, size in sizes { result[line].size == size }
  }

  if phrases.is_empty() { return [] }
  count = max(phrases.size, sizes.sum(it => Int(it)))
  var round = List<Phrase>()
  for at in 0..count { round.push(phrases[at % phrases.size]) }

  cut_into_lines(round, sizes)
}

// Each letter stands at its pitch, and capitals are the upper octave.
const note_names = "c d ef g a bC D EF"

// A key comes up this long before its beat ends, to leave time for the consonants.
pub const written_breath = 130

// Reads a melody that's written in the source. "g" lasts a beat, "g:2" lasts two, and "g~a" is two
// notes on one syllable.
pub fn read_tune(score: Str, beat: Milliseconds) -> List<Phrase> {
  score.words().list().map(phrase => {
    var notes =
      phrase.split('~').list().map(note => read_note(note, beat) else panic("{note} isn't a note"))
    notes[notes.size - 1].length -= written_breath
    Phrase { notes, breath: written_breath }
  })
}

fn read_note(text: Str, beat: Milliseconds) -> Note? {
  (name, count) = text.cut(':')
  beats = try (count else "1").to_float()
  Note { pitch: try note_names.find_bytes(name), length: try (beats * F64(beat)).round().to_int() }
}
