// Records a new tune for a song, or a new melody for one of its lines.
import ./lines { LineSize, Span, span_of }
import ./performance
import ./recording { Recording }
import ./revisions { Revision }
import ./singer { Cue }
import ./songbook
import ./songs { Title }
import ./tune { cut_into_lines }

data Session {
  title: Title,
  line: Size?,  // This is none for a whole tune.
  recording: Recording = Recording(),
  played_lines: List<LineSize> = [],  // The words may have changed by the time that it ends.
}

var session: Session? = none

pub live is_recording = @session is not none
pub live line = @session?.line

// The syllables of the line that's being recorded, or else of the whole song.
pub live span = if @line is some(line) {
  span_of(songbook.lines, line)
} else {
  Span { start: 0, size: songbook.syllables.size }
}

live recorded_count = @session?.recording.phrases.size

// A recording can't have holes, so the singer can't skip past the syllables that it has. Nor can
// the singer leave a line that's being recorded.
pub fn nearest_place(place: Size) -> Size {
  count = @recorded_count else return place
  furthest = if @line is none { count } else { min(count, max(@span.size - 1, 0)) }
  place.clamp(@span.start, @span.start + furthest)
}

// A syllable that's being held goes on, and the recording begins with the next press.
pub fn start(line: Size? = none) {
  performance.move_to(span_of(songbook.lines, line else 0).start)
  @session = Session { title: songbook.title, line }
}

pub fn hear(cue: Cue, syllable: Size) {
  if @line is not none and not @span.has(syllable) { return }
  offset = syllable - @span.start
  if edit @session is some(session) {
    if cue is :begin(_, _, _) { session.played_lines = songbook.lines }
    session.recording.hear(cue, offset, Clock.now().ms())
  }

  if cue is :finish(_) and @recorded_count == @span.size { finish() }
}

// Going back to before the line takes back all of it.
pub fn take_back(syllable: Size) {
  offset = max(syllable - @span.start, 0)
  if edit @session is some(session) { session.recording.take_back(offset) }
}

// A note that's being held is recorded up to now.
pub fn end_note() {
  if edit @session is some(session) { session.recording.end_note(Clock.now().ms()) }
}

pub fn finish() {
  end_note()
  first = @span.start
  ended = @session.take() else return
  performance.move_to(first)
  phrases = ended.recording.phrases
  if phrases.is_empty() { return }
  if ended.line is some(line) {
    revision = Revision.record_line(line, phrases, ended.played_lines.size)
    songbook.revise_with_undo(ended.title, revision, "Line {line + 1} is recorded.")
  } else {
    tune = cut_into_lines(phrases, ended.played_lines)
    songbook.revise_with_undo(ended.title, :record(tune), "Your tune is recorded.")
  }
}
