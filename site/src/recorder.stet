// Records a new tune for a song.
import ./lines { LineSize }
import ./performance
import ./recording { Recording }
import ./singer { Cue }
import ./songbook
import ./songs { Title }
import ./tune { cut_into_lines }

data Session {
  title: Title,
  recording: Recording = Recording(),
  played_lines: List<LineSize> = [],  // The words may have changed by the time that it ends.
}

var session: Session? = none

pub live is_recording = @session is not none

// A recording can't have holes, so the singer can't skip past the syllables that it has.
pub live furthest_place = @session?.recording.phrases.size

// A syllable that's being held goes on, and the recording begins with the next press.
pub fn start() {
  performance.move_to(0)
  @session = Session { title: songbook.title }
}

pub fn hear(cue: Cue, syllable: Size) {
  if edit @session is some(session) {
    if cue is :begin(_, _, _) { session.played_lines = songbook.lines }
    session.recording.hear(cue, syllable, Clock.now().ms())
  }

  if cue is :finish(_) and @furthest_place == songbook.syllables.size { finish() }
}

pub fn take_back(syllable: Size) {
  if edit @session is some(session) { session.recording.take_back(syllable) }
}

// A note that's being held is recorded up to now.
pub fn end_note() {
  if edit @session is some(session) { session.recording.end_note(Clock.now().ms()) }
}

pub fn finish() {
  end_note()
  Session { title, recording, played_lines } = @session.take() else return
  performance.move_to(0)
  if recording.phrases.is_empty() { return }
  tune = cut_into_lines(recording.phrases, played_lines)
  songbook.revise_with_undo(title, :record(tune), "Your tune is recorded.")
}
