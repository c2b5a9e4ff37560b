// Reads typed text as a row of spellings from the chart, and flags whatever isn't on it.
import ./sounds { Sound }

// A gap, such as a space or a hyphen, ends a syllable. A mark, such as an apostrophe, is silent.
pub type Meaning = sound(Sound) | gap | mark | unknown

pub data Spelling { text: Text, meaning: Meaning }

pub fn Spelling.sound(self) -> Sound? {
  if @meaning is :sound(sound) { sound } else { none }
}

pub fn Spelling.is_vowel(self) -> Bool { @meaning is :sound(sound) and sound.is_vowel() }

pub fn Spelling.is_punctuation(self) -> Bool { @meaning is :gap | :mark }

pub spec fn typed(spellings: [Spelling]) -> [u8] { spellings.flat_map(it => it.text.bytes) }

// Whether a spelling is what it's said to be. Only the chart's spellings are sung, only punctuation
// is passed over, and of the chart's spellings only "y" is ever flagged.
pub spec fn is_honest(spelling: Spelling) -> Bool {
  match spelling.meaning {
    :sound(sound) => spelling.text.equals_no_case_ascii(sound.spelling)
    :gap | :mark => punctuation(spelling.text) != :unknown
    :unknown => punctuation(spelling.text) == :unknown and every sound in Sound.all {
      sound == :y or not spelling.text.equals_no_case_ascii(sound.spelling)
    }
  }
}

pub fn read_spellings(text: Str) -> List<Spelling> {
  claim typed(result) == text.bytes
  claim every spelling in result { is_honest(spelling) }

  var spellings = List<Spelling>(), rest = text
  while not rest.is_empty() {
    spelling = first_spelling(rest)
    rest = rest[spelling.text.size..]
    spellings.push(spelling)
  }

  spellings
}

// The longest spelling wins, so "sh" is one sound and not two.
fn first_spelling(text: Str) -> Spelling {
  claim text.starts_with(result.text) and is_honest(result)

  character = text.first_chars(1)
  chart_spelling(text, 3)
    else chart_spelling(text, 2)
    else chart_spelling(text, character.size)
    else Spelling { text: character, meaning: punctuation(character) }
}

fn chart_spelling(text: Str, size: Int) -> Spelling? {
  letters = try text.slice(0, size)
  sound = try Sound.all.first_where(it => letters.equals_no_case_ascii(it.spelling))
  if not can_precede(sound, text[size..]) { return none }
  Spelling { text: letters, meaning: :sound(sound) }
}

fn can_precede(sound: Sound, following: Str) -> Bool {
  is_before_vowel = following.get(0) is some(letter) and "aeiouAEIOU".has(letter)
  match sound {
    // The "y" of "baby" or "sky" is meant as a vowel, and there's no telling which.
    :y => is_before_vowel
    // In "veree", the "r" opens the second syllable.
    :ar | :er | :ore => not is_before_vowel
    else => true
  }
}

fn punctuation(character: Str) -> Meaning {
  match character {
    " " | "\n" | "\r" | "\t" | "\u{a0}" | "-" | "–" | "—" => :gap
    "," | "." | ";" | ":" | "!" | "?" | "…" => :gap
    "'" | "‘" | "’" | "\"" | "“" | "”" | "(" | ")" => :mark
    else => :unknown
  }
}

// Gives the text a capital if the model begins with one.
pub fn match_capital(text: Str, model: Str) -> Text {
  if model.get(0) is not some('A'..='Z') { return text }
  initial = text.first_chars(1)
  initial.upper_ascii() + text[initial.size..]
}
