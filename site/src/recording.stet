// Writes down a melody as it's played.
import ./singer { Cue }
import ./tune { Milliseconds, Note, Phrase, longest_note }

// A longer silence is someone hunting for the next key, and isn't part of the tune.
const longest_breath = 1200
const last_breath = 400

// What the time that's passing is added to: the last note, the breath after it, or nothing.
type Timing = note | breath | nothing

pub type Recording {
  pub readonly phrases: List<Phrase> = [],
  timing: Timing = :nothing,
  last_cue_at: Int = 0,
}

pub fn Recording.new() -> Recording { Recording {} }

// `now` is in milliseconds. Playing a syllable again records over it and all that followed.
pub fn Recording.hear(edit self, cue: Cue, syllable: Size, now: Int) {
  // A key whose note isn't being recorded leaves no trace, however it slides or ends.
  claim if old @timing != :note and cue is not :begin(_, _, _) { identical(self, old self) }

  if @timing != :note and cue is not :begin(_, _, _) { return }
  elapsed = (now - @last_cue_at).clamp(0, longest_note)
  @last_cue_at = now
  match cue {
    :begin(_, _, pitch) => {
      if @timing == :breath and syllable == @phrases.size and edit @phrases.last() is some(before) {
        before.breath = min(elapsed, longest_breath)
      }

      @phrases.truncate(syllable)
      @phrases.push(Phrase { notes: [Note { pitch, length: 0 }], breath: last_breath })
      @timing = :note
    }
    :glide(pitch) => {
      @lengthen_note(elapsed)
      if edit @phrases.last() is some(phrase) and phrase.notes.last()?.pitch != pitch {
        phrase.notes.push(Note { pitch, length: 0 })
      }
    }
    :finish(_) => {
      @lengthen_note(elapsed)
      @timing = :breath
    }
  }
}

// Erases the notes from this syllable on. The breath before them stays as it was first played.
pub fn Recording.take_back(edit self, syllable: Size) {
  claim @phrases == (old @phrases)[..min(syllable, old @phrases.size)]
  claim if syllable < old @phrases.size { @timing == :nothing } else { identical(self, old self) }

  if syllable >= @phrases.size { return }
  @phrases.truncate(syllable)
  @timing = :nothing
}

// For a key that's still down as the recording ends, or as the words change.
pub fn Recording.end_note(edit self, now: Int) { @hear(:finish([]), @phrases.size, now) }

fn Recording.lengthen_note(edit self, elapsed: Milliseconds) {
  if edit @phrases.last() is some(phrase) and edit phrase.notes.last() is some(note) {
    note.length = min(note.length + elapsed, longest_note)
  }
}
