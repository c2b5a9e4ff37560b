// Reads typed text as a row of spellings from the chart, and flags whatever isn't on it.
import ./sounds { Sound }

// A gap, such as a space or a hyphen, ends a syllable. A mark, such as an apostrophe, is silent.
pub type Meaning = sound(Sound) | gap | mark | unknown

pub data Spelling { text: Text, meaning: Meaning }

pub fn Spelling.sound(self) -> Sound? {
  if @meaning is :sound(sound) { sound } else { none }
}

pub fn Spelling.is_sound(self) -> Bool { @meaning is :sound(_) }

pub fn Spelling.is_vowel(self) -> Bool { @meaning is :sound(sound) and sound.is_vowel() }

pub fn Spelling.is_punctuation(self) -> Bool { @meaning is :gap | :mark }

pub spec fn typed(spellings: [Spelling]) -> [u8] { spellings.flat_map(it => it.text.bytes) }

// The next four definitions say how text is read, without using any of the code that reads it.

spec fn is_gap(text: Str) -> Bool {
  text is " " | "\n" | "\r" | "\t" | "\u{a0}" | "-" | "–" | "—" | "," | "." | ";" | ":" | "!" | "?"
    | "…"
}

spec fn is_mark(text: Str) -> Bool { text is "'" | "‘" | "’" | "\"" | "“" | "”" | "(" | ")" }

// Whether the text can be read as beginning with this sound.
spec fn begins_with(text: [u8], sound: Sound) -> Bool {
  size = sound.spelling.size
  vowel_follows =
    size < text.size and text[size] is 'a' | 'e' | 'i' | 'o' | 'u' | 'A' | 'E' | 'I' | 'O' | 'U'
  size <= text.size
    and text[..size].equals_no_case_ascii(sound.spelling)
    and (sound != :y or vowel_follows)
    and not (sound is :ar | :er | :ore and vowel_follows)
}

// Whether a spelling is what it's said to be, given the text from there on. The longest spelling
// that can be read is sung, punctuation is passed over, and any other character is flagged.
spec fn is_honest(spelling: Spelling, text: [u8]) -> Bool {
  match spelling.meaning {
    :sound(sound) => spelling.text.size == sound.spelling.size
      and begins_with(text, sound)
      and every other: Sound {
        if begins_with(text, other) { other.spelling.size <= sound.spelling.size }
      }
    :gap => is_gap(spelling.text)
    :mark => is_mark(spelling.text)
    :unknown => spelling.text.char_count() == 1
      and not is_gap(spelling.text)
      and not is_mark(spelling.text)
      and every sound: Sound { not begins_with(text, sound) }
  }
}

pub fn read_spellings(text: Str) -> List<Spelling> {
  claim typed(result) == text.bytes
  claim every at, spelling in result { is_honest(spelling, typed(result[at..])) }

  // Nothing is sung but what was typed, and no letter or digit is dropped without a flag.
  claim every spelling in result {
    if spelling.meaning is :sound(sound) { spelling.text.equals_no_case_ascii(sound.spelling) }
  }

  claim every spelling in result {
    if spelling.meaning is :gap | :mark {
      not spelling.text.bytes.any(it => it is 'a'..='z' | 'A'..='Z' | '0'..='9')
    }
  }

  var spellings = List<Spelling>(), rest = text
  while not rest.is_empty() {
    invariant every at, done in spellings { is_honest(done, typed(spellings[at..]) + rest.bytes) }

    spelling = first_spelling(rest)
    rest = rest[spelling.text.size..]
    spellings.push(spelling)
  }

  spellings
}

// The longest spelling wins, so "sh" is one sound and not two.
fn first_spelling(text: Str) -> Spelling {
  proved require not text.is_empty()
  claim text.starts_with(result.text) and is_honest(result, text.bytes)

  character = text.first_chars(1)
  chart_spelling(text, 3)
    else chart_spelling(text, 2)
    else chart_spelling(text, character.size)
    else Spelling { text: character, meaning: punctuation(character) }
}

fn chart_spelling(text: Str, size: Int) -> Spelling? {
  letters = try text.slice(0, size)
  sound = try Sound.all.first_where(it => letters.equals_no_case_ascii(it.spelling))
  if not can_precede(sound, text[size..]) { return none }
  Spelling { text: letters, meaning: :sound(sound) }
}

fn can_precede(sound: Sound, following: Str) -> Bool {
  is_before_vowel = following.get(0) is some(letter) and "aeiouAEIOU".has(letter)
  match sound {
    // The "y" of "baby" or "sky" is meant as a vowel, and there's no telling which.
    :y => is_before_vowel
    // In "veree", the "r" opens the second syllable.
    :ar | :er | :ore => not is_before_vowel
    else => true
  }
}

fn punctuation(character: Str) -> Meaning {
  match character {
    " " | "\n" | "\r" | "\t" | "\u{a0}" | "-" | "–" | "—" => :gap
    "," | "." | ";" | ":" | "!" | "?" | "…" => :gap
    "'" | "‘" | "’" | "\"" | "“" | "”" | "(" | ")" => :mark
    else => :unknown
  }
}

// Gives the text a capital if the model begins with one.
pub fn match_capital(text: Str, model: Str) -> Text {
  if model.get(0) is not some('A'..='Z') { return text }
  initial = text.first_chars(1)
  initial.upper_ascii() + text[initial.size..]
}
