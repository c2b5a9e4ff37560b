// How each line of words is sung to its melody, whatever its number of syllables.
import ./lines { LineSize, locate, total }
import ./singer { Pitch }
import ./tune { Melody, Note, Phrase, have_notes, melody_for, written_breath }

// A line grows where its extra syllables would come closer than this many milliseconds.
const shortest_share = 250

// A note as it's sung. It may be held through a breath, and so outlast any note in a tune.
pub data Tone { pitch: Pitch, length: Int }

// The tones that carry one syllable, and the breath that follows them.
pub data SyllableNotes { tones: List<Tone>, breath: Int }

spec fn written_pitches(phrases: [Phrase]) -> [Pitch] {
  phrases.flat_map(phrase => phrase.notes.map(it => it.pitch))
}

spec fn sung_pitches(syllables: [SyllableNotes]) -> [Pitch] {
  syllables.flat_map(sung => sung.tones.map(it => it.pitch))
}

spec fn written_time(phrase: Phrase) -> Int {
  phrase.notes.sum(it => Int(it.length)) + phrase.breath
}

spec fn sung_time(sung: SyllableNotes) -> Int { sung.tones.sum(it => it.length) + sung.breath }

spec fn final_note(phrase: Phrase) -> Note { phrase.notes[phrase.notes.size - 1] }

// Shares are even to a millisecond, and none is too short to be heard.
spec fn is_even_share(sung: SyllableNotes, time: Int) -> Bool {
  sung.tones.last() is some(tone)
    and time <= tone.length + sung.breath <= time + 1
    and tone.length >= 125
}

// How a syllable is sung depends only on its place in its line, that line's size and its melody.
pub proof fn lines_are_sung_apart(tune: [Melody], sizes: [LineSize], line: Size, offset: Size) {
  require not tune.is_empty() and line < sizes.size and offset < sizes[line]

  claim every syllable: Size {
    if syllable == total(sizes[..line]) + offset {
      sing_syllable(tune, sizes, syllable) == sing_line(tune[line % tune.size], sizes[line])[offset]
    }
  }
}

pub fn sing_syllable(tune: [Melody], sizes: [LineSize], syllable: Size) -> SyllableNotes? {
  // With a tune, no syllable is left without a note to begin on.
  claim (result is none) == (tune.is_empty() or syllable >= total(sizes))
  claim if result is some(sung) { sung.tones.size > 0 }

  (line, offset) = try locate(sizes, syllable)
  sing_line(try melody_for(tune, line), sizes[line])[offset]
}

pub fn sing_song(tune: [Melody], sizes: [LineSize]) -> List<SyllableNotes> {
  var song = List<SyllableNotes>()
  for line, size in sizes { song += sing_line(melody_for(tune, line) else break, size) }

  song
}

// A line that has more or fewer syllables than its melody has phrases.
pub data Mismatch { syllables: LineSize, phrases: Size }

// Each one is filed under its line's last syllable.
pub fn find_mismatches(tune: [Melody], sizes: [LineSize]) -> Map<Int, Mismatch> {
  var found = Map<Int, Mismatch>(), end = 0
  for line, size in sizes {
    melody = melody_for(tune, line) else break
    end += size
    if size != melody.size {
      found[end - 1] = Mismatch { syllables: size, phrases: melody.size }
    }
  }

  found
}

// The two match up to the last syllable or the last phrase, whichever comes first.
fn sing_line(melody: Melody, size: LineSize) -> List<SyllableNotes> {
  spec extra = max(size - melody.size, 0)
  spec last = melody[melody.size - 1]
  spec shared_time = final_note(last).length + last.breath

  // Each syllable is sung once, and every note in order. Extra syllables repeat the final pitch.
  claim result.size == size and every sung in result { sung.tones.size > 0 }
  claim sung_pitches(result) == written_pitches(melody) + [final_note(last).pitch].repeat(extra)
  claim every at in 0..min(size, melody.size) - 1 { result[at] == sing_phrase(melody[at]) }

  // The line takes as long as its melody, unless that would leave a share under 250 ms.
  claim result.sum(sung_time)
    == melody.sum(written_time)
      + if extra > 0 { max((extra + 1) * 250 - shared_time, 0) } else { 0 }

  matched = min(size, melody.size) - 1
  ending = if size > melody.size {
    share(melody[matched], size - matched)
  } else {
    [carry(melody[matched..])]
  }

  opening = melody[..matched].map(sing_phrase)
  proof flat_map_same(
    opening,
    sung => sung.tones.map(it => it.pitch),
    melody[..matched],
    phrase => phrase.notes.map(it => it.pitch),
  )
  prove opening.sum(sung_time) == melody[..matched].sum(written_time)
  prove sung_pitches(opening + ending) == sung_pitches(opening) + sung_pitches(ending)
  opening + ending
}

fn sing_phrase(phrase: Phrase) -> SyllableNotes {
  claim result.tones.map(it => it.pitch) == phrase.notes.map(it => it.pitch)
  claim sung_time(result) == written_time(phrase)

  tones = phrase.notes.map(it => Tone { pitch: it.pitch, length: it.length })
  SyllableNotes { tones, breath: phrase.breath }
}

// One syllable takes all these phrases, and holds its vowel through the breaths between them.
fn carry(phrases: [Phrase]) -> SyllableNotes {
  proved require phrases.size > 0 and have_notes(phrases)
  claim result.tones.size > 0 and result.tones.map(it => it.pitch) == written_pitches(phrases)
  claim sung_time(result) == phrases.sum(written_time)

  var sung = sing_phrase(phrases[0])
  for at in 1..phrases.size {
    invariant sung.tones.map(it => it.pitch) == written_pitches(phrases[..at])
    invariant sung_time(sung) == phrases[..at].sum(written_time)

    next = sing_phrase(phrases[at])
    sung.tones[sung.tones.size - 1].length += sung.breath
    sung.tones += next.tones
    sung.breath = next.breath
  }

  sung
}

// These syllables divide the time of the phrase's final pitch, which includes the breath after it.
fn share(phrase: Phrase, count: LineSize) -> List<SyllableNotes> {
  proved require phrase.notes.size > 0

  spec pitch_time = final_note(phrase).length + phrase.breath
  spec whole = max(pitch_time, count * 250)

  claim result.size == count and every sung in result { sung.tones.size > 0 }
  claim sung_pitches(result)
    == written_pitches([phrase]) + [final_note(phrase).pitch].repeat(count - 1)
  claim result.sum(sung_time) == written_time(phrase) - pitch_time + whole

  claim every sung in result { is_even_share(sung, whole / count) }

  var tones = sing_phrase(phrase).tones, syllables = List<SyllableNotes>()
  final = tones.pop() else panic("a melody's phrases have notes")
  var time_left = max(final.length + phrase.breath, count * shortest_share)
  for done in 0..count {
    invariant sung_pitches(syllables) + tones.map(it => it.pitch) + [final.pitch]
      == written_pitches([phrase]) + [final.pitch].repeat(done)
    invariant syllables.sum(sung_time) + tones.sum(it => it.length) + time_left
      == written_time(phrase) - pitch_time + whole
    invariant (count - done) * (whole / count) <= time_left <= (count - done) * (whole / count + 1)
    invariant every sung in syllables { is_even_share(sung, whole / count) }

    left = count - done
    time = time_left / left
    time_left -= time

    // At least half of each share is sung.
    breath = min(if left == 1 { phrase.breath } else { written_breath }, time / 2)
    tones.push(Tone { pitch: final.pitch, length: time - breath })
    syllables.push(SyllableNotes { tones: replace(edit tones, []), breath })
  }

  syllables
}
