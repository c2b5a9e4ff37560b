// What to do next, which is said above the piano.
import ./recording_scope { Scope }

pub fn hint(recording: Scope?, has_tune: Bool) -> Text {
  match recording {
    none if has_tune => "Follow the ★, a key to a syllable. Overlap keys to carry a vowel."
    none => "Each key sings a syllable. Type your words, then record a tune."
    some(:whole_tune(_)) => "Recording. Play a key for each syllable, at your own pace."
    some(:line(line, _)) => "Recording line {line + 1}. Play a key for each of its syllables."
    some(:missing_line(line, _)) => "Line {line + 1} has gone from the words. Press Done."
  }
}
