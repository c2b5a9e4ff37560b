// How each line of words is sung to its melody, whatever its number of syllables.
import ./lines { LineSize, locate }
import ./singer { Pitch }
import ./tune { Melody, Phrase, melody_for, written_breath }

// A line grows where its extra syllables would come closer than this many milliseconds.
const shortest_share = 250

// A note as it's sung. It may be held through a breath, and so outlast any note in a tune.
pub data Tone { pitch: Pitch, length: Int }

// The tones that carry one syllable, and the breath that follows them.
pub data Sung { tones: List<Tone>, breath: Int }

pub fn sing_syllable(tune: [Melody], sizes: [LineSize], syllable: Size) -> Sung? {
  (line, offset) = try locate(sizes, syllable)
  sing_line(try melody_for(tune, line), sizes[line])[offset]
}

pub fn sing_song(tune: [Melody], sizes: [LineSize]) -> List<Sung> {
  var song = List<Sung>()
  for line, size in sizes { song += sing_line(melody_for(tune, line) else break, size) }

  song
}

// A line that has more or fewer syllables than its melody has phrases.
pub data Mismatch { syllables: LineSize, phrases: Size }

// Each one is filed under its line's last syllable.
pub fn find_mismatches(tune: [Melody], sizes: [LineSize]) -> Map<Int, Mismatch> {
  var found = Map<Int, Mismatch>(), end = 0
  for line, size in sizes {
    melody = melody_for(tune, line) else break
    end += size
    if size != melody.size {
      found[end - 1] = Mismatch { syllables: size, phrases: melody.size }
    }
  }

  found
}

// The two match up to the last syllable or the last phrase, whichever comes first.
fn sing_line(melody: Melody, size: LineSize) -> List<Sung> {
  matched = min(size, melody.size) - 1
  ending = if size > melody.size {
    share(melody[matched], size - matched)
  } else {
    [carry(melody[matched..])]
  }

  melody[..matched].map(as_written) + ending
}

fn as_written(phrase: Phrase) -> Sung {
  tones = phrase.notes.map(it => Tone { pitch: it.pitch, length: it.length })
  Sung { tones, breath: phrase.breath }
}

// One syllable takes all these phrases, and holds its vowel through the breaths between them.
fn carry(phrases: [Phrase]) -> Sung {
  var sung = as_written(phrases[0])
  for phrase in phrases[1..] {
    next = as_written(phrase)
    sung.tones[sung.tones.size - 1].length += sung.breath
    sung.tones += next.tones
    sung.breath = next.breath
  }

  sung
}

// These syllables divide the time of the phrase's final pitch, which includes the breath after it.
fn share(phrase: Phrase, count: LineSize) -> List<Sung> {
  var tones = as_written(phrase).tones, syllables = List<Sung>()
  final = tones.pop() else panic("a melody's phrases have notes")
  var time_left = max(final.length + phrase.breath, count * shortest_share)
  for left in reverse 1..=count {
    time = time_left / left
    time_left -= time

    // At least half of each share is sung.
    breath = min(if left == 1 { phrase.breath } else { written_breath }, time / 2)
    tones.push(Tone { pitch: final.pitch, length: time - breath })
    syllables.push(Sung { tones: replace(edit tones, []), breath })
  }

  syllables
}
