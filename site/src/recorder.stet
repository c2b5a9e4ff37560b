// Records a new tune for a song.
import ./performance
import ./recording { Recording }
import ./singer { Cue }
import ./songbook
import ./songs { Song, Title }

data Session { title: Title, recording: Recording = Recording() }

var session: Session? = none

pub live is_recording = @session is not none

// A recording can't have holes, so the singer can't skip past the syllables that it has.
pub live furthest_place = @session?.recording.phrases.size

pub fn start() {
  performance.move_to(0)
  performance.release_all()
  @session = Session { title: songbook.title }
}

pub fn hear(cue: Cue, syllable: Size) {
  if edit @session is some(session) { session.recording.hear(cue, syllable, Clock.now().ms()) }
  if cue is :finish(_) and syllable + 1 == songbook.syllables.size { finish() }
}

pub fn finish() {
  if not @is_recording { return }
  performance.release_all()

  // If that released the last syllable, it has finished the recording too.
  Session { title, recording } = @session.take() else return
  performance.move_to(0)
  if recording.phrases.is_empty() { return }
  song = Song { ..songbook.find(title), tune: recording.phrases }
  songbook.replace_song(title, song, "Your tune is recorded.")
}
