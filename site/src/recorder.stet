// The recording that's under way, of a whole tune or of one line.
import ./lines { LineSize, Span }
import ./performance
import ./recording { Recording }
import ./recording_scope { Scope, Target }
import ./singer { Cue }
import ./songbook
import ./songs { Title }

data Session {
  title: Title,
  target: Target,
  recording: Recording = Recording(),
  played_line_sizes: List<LineSize> = [],  // The words may have changed by the time that it ends.
}

var session: Session? = none

pub live is_recording = @session is not none

// The session changes with every note, and this keeps the scope from being worked out each time.
live target = @session?.target

pub live scope: Scope? = @target?.scope(songbook.typed_line_sizes)
pub live line_span: Span? = if @scope is some(:line(_, span)) { span } else { none }

live recorded_count = @session?.recording.phrases.size else 0

pub fn nearest_place(place: Size) -> Size {
  @scope?.nearest_place(place, @recorded_count) else place
}

// A syllable that's being held goes on, and the recording begins with the next press.
pub fn start(target: Target) {
  performance.move_to(target.scope(songbook.typed_line_sizes).start())
  @session = Session { title: songbook.title, target }
}

pub fn hear(cue: Cue, syllable: Size) {
  allowed = @scope else return
  if not allowed.has(syllable) { return }
  if edit @session is some(session) {
    if cue is :begin(_, _, _) { session.played_line_sizes = songbook.typed_line_sizes }
    session.recording.hear(cue, syllable - allowed.start(), Clock.now().ms())
  }

  if cue is :finish(_) and allowed.is_complete(@recorded_count) { finish() }
}

// Going back to before the recording's start takes back all of it.
pub fn take_back(syllable: Size) {
  first = @scope?.start() else return
  if edit @session is some(session) { session.recording.take_back(max(syllable - first, 0)) }
}

// A note that's being held is recorded up to now.
pub fn end_note() {
  if edit @session is some(session) { session.recording.end_note(Clock.now().ms()) }
}

pub fn finish() {
  end_note()
  first = @scope?.start() else return
  ended = @session.take() else return
  performance.move_to(first)
  if ended.recording.phrases.is_empty() { return }
  (revision, notice) = ended.target.outcome(ended.recording.phrases, ended.played_line_sizes)
  songbook.revise_with_undo(ended.title, revision, notice)
}
