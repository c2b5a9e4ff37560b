// What each kind of recording allows, and what it leaves behind.
import ./lines { LineSize, Span, span_of }
import ./revisions { Revision }
import ./tune { Melody, cut_into_lines }

// What the person chose to record.
pub type Target = whole_tune | line(Size)

// Where that is in the words as they are now. Another tab may have removed a line.
pub type Scope =
  | whole_tune(syllable_count: Size)
  | line(line: Size, span: Span)
  | missing_line(line: Size, end_of_words: Size)

pub fn Target.scope(self, line_sizes: [LineSize]) -> Scope {
  syllable_count = line_sizes.sum(it => Int(it))
  match self {
    :whole_tune => :whole_tune(syllable_count)
    :line(line) => match span_of(line_sizes, line) {
      some(span) => :line(line, span)
      none => :missing_line(line, syllable_count)
    }
  }
}

// The singer goes here as the recording starts, and again as it ends.
pub fn Scope.start(self) -> Size {
  match self {
    :whole_tune(_) => 0
    :line(_, span) => span.start
    :missing_line(_, end_of_words) => end_of_words
  }
}

// Whether a note that's played on this syllable is recorded.
pub fn Scope.has(self, syllable: Size) -> Bool {
  match self {
    :whole_tune(_) => true
    :line(_, span) => span.has(syllable)
    :missing_line(_, _) => false
  }
}

// A recording can't have holes, so the singer can't skip past the syllables that it has. Nor can
// the singer leave a line that's being recorded.
pub fn Scope.nearest_place(self, place: Size, recorded_count: Size) -> Size {
  furthest = match self {
    :whole_tune(_) => recorded_count
    :line(_, span) => min(recorded_count, span.size - 1)
    :missing_line(_, _) => 0
  }

  place.clamp(@start(), @start() + furthest)
}

// Whether the recording ends by itself, once this many syllables have been played.
pub fn Scope.is_complete(self, recorded_count: Size) -> Bool {
  match self {
    :whole_tune(syllable_count) => recorded_count == syllable_count
    :line(_, span) => recorded_count == span.size
    :missing_line(_, _) => false
  }
}

// The change to the song, and the notice that offers to undo it.
pub fn Target.outcome(self, played: Melody, line_sizes: [LineSize]) -> (Revision, Text) {
  match self {
    :whole_tune => (:record(cut_into_lines(played, line_sizes)), "Your tune is recorded.")
    :line(line) => (:record_line(line, played, line_sizes.size), "Line {line + 1} is recorded.")
  }
}
