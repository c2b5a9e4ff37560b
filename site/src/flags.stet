// What to tell a parent about the spellings that aren't on the chart.
import unicode
import ./syllables { Syllable }

// Each is listed once, in the order that they were typed.
pub fn unknown_spellings(syllables: [Syllable]) -> List<Text> {
  spec spellings = syllables.flat_map(it => it.spellings)

  // Every flagged spelling is explained, and nothing else is.
  claim every it in spellings {
    if it.meaning == :unknown { result.has(it.text.lower_ascii()) }
  }

  claim every letters in result {
    any it in spellings { it.meaning == :unknown and it.text.lower_ascii() == letters }
  }

  var found = List<Text>()
  for spelling in syllables.flat_map(it => it.spellings) {
    letters = spelling.text.lower_ascii()
    if spelling.meaning == :unknown and not found.has(letters) { found.push(letters) }
  }

  found
}

// What to call a flagged character that can't be shown as itself.
pub fn invisible_name(letters: Str) -> Text? {
  character = try letters.chars.list().first_where(is_invisible)
  "An invisible character (U+{Int(character).hex(4).upper_ascii()})"
}

fn is_invisible(character: Char) -> Bool {
  is_control = character is '\u{0}'..='\u{1f}' | '\u{7f}'..='\u{9f}'
  is_control or character.is_space() or unicode.is_default_ignorable(character)
}

pub fn advice(letters: Str) -> Str {
  match letters {
    "c" => "isn't on the chart. Try k or s."
    "q" => "isn't on the chart. For qu, try kw."
    "x" => "isn't on the chart. Try ks."
    "y" => "needs a vowel after it. Try ee or igh."
    else => "isn't on the chart, so it won't be sung."
  }
}
