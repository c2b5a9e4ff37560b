// Writes down a melody as it's played.
import ./singer { Cue }
import ./tune { Milliseconds, Note, Phrase, longest_note }

// A longer silence is someone hunting for the next key, and isn't part of the tune.
const longest_breath = 1200
const last_breath = 400

pub type Recording { pub readonly phrases: List<Phrase> = [], last_cue_at: Int = 0 }

pub fn Recording.new() -> Recording { Recording {} }

// `now` is in milliseconds. Going back to an earlier syllable records over it and all that
// followed.
pub fn Recording.hear(edit self, cue: Cue, syllable: Size, now: Int) {
  elapsed = (now - @last_cue_at).clamp(0, longest_note)
  @last_cue_at = now
  match cue {
    :begin(_, _, pitch) => {
      if syllable == @phrases.size and edit @phrases.last() is some(before) {
        before.breath = min(elapsed, longest_breath)
      }

      @phrases.truncate(syllable)
      @phrases.push(Phrase { notes: [Note { pitch, length: 0 }], breath: last_breath })
    }
    :glide(pitch) => {
      @lengthen_note(elapsed)
      if edit @phrases.last() is some(phrase) and phrase.notes.last()?.pitch != pitch {
        phrase.notes.push(Note { pitch, length: 0 })
      }
    }
    :finish(_) => @lengthen_note(elapsed)
  }
}

// For a key that's still down as the recording ends.
pub fn Recording.end_note(edit self, now: Int) { @hear(:finish([]), @phrases.size, now) }

fn Recording.lengthen_note(edit self, elapsed: Milliseconds) {
  if edit @phrases.last() is some(phrase) and edit phrase.notes.last() is some(note) {
    note.length = min(note.length + elapsed, longest_note)
  }
}
