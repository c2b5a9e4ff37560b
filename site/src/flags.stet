// What to tell a parent about the spellings that aren't on the chart.
import ./syllables { Syllable }

// Each is listed once, in the order that they were typed.
pub fn unknown_spellings(syllables: [Syllable]) -> List<Text> {
  spec spellings = syllables.flat_map(it => it.spellings)

  // Every flagged spelling is explained, and nothing else is.
  claim every it in spellings {
    if it.meaning == :unknown { result.has(it.text.lower_ascii()) }
  }

  claim every letters in result {
    any it in spellings { it.meaning == :unknown and it.text.lower_ascii() == letters }
  }

  var found = List<Text>()
  for spelling in syllables.flat_map(it => it.spellings) {
    letters = spelling.text.lower_ascii()
    if spelling.meaning == :unknown and not found.has(letters) { found.push(letters) }
  }

  found
}

pub fn advice(letters: Str) -> Str {
  match letters {
    "c" => "isn't on the chart. Try k or s."
    "q" => "isn't on the chart. For qu, try kw."
    "x" => "isn't on the chart. Try ks."
    "y" => "needs a vowel after it. Try ee or igh."
    else => "isn't on the chart, so it won't be sung."
  }
}
