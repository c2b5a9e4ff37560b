fn sounds_of(text: Str) -> List<Sound> { read_spellings(text).filter_map(it => it.sound()) }

fn flagged(text: Str) -> List<Text> {
  read_spellings(text).filter(it => it.meaning == :unknown).map(it => it.text)
}

test "every spelling on the chart is read as its sound, in either case" {
  sound = each(Sound.all)
  following = if sound == :y { "oo" } else { " oo" }
  expect sounds_of("{sound.spelling}{following}") == [sound, :oo]
  expect sounds_of("{sound.spelling}{following}".upper_ascii()) == [sound, :oo]
}

test "the longest spelling wins, unless a hyphen parts it" {
  expect sounds_of("night") == [:n, :igh, :t]
  expect sounds_of("mishap") == [:m, :i, :sh, :a, :p]
  expect sounds_of("mis-hap") == [:m, :i, :s, :h, :a, :p]
}

test "an r belongs to the vowel before it only if no vowel follows" {
  expect sounds_of("her") == [:h, :er]
  expect sounds_of("veree") == [:v, :e, :r, :ee]
}

test "what isn't on the chart is flagged, a whole character at a time" {
  expect flagged("quick fox") == ["q", "c", "x"]
  expect flagged("2 bébé 🌙") == ["2", "é", "é", "🌙"]
  expect flagged("chin") == []
}

test "a y is flagged unless a vowel follows it" {
  expect flagged("baby sky") == ["y", "y"]
  expect flagged("yoo day toy") == []
}

test "punctuation is neither sung nor flagged" {
  text = "“Oh,” (oh) — oh’z…\n"
  expect flagged(text) == []
  expect sounds_of(text) == [:oh, :oh, :oh, :z]
}

test "no letter or digit is passed over in silence" (text: Text) {
  for spelling in read_spellings(text) {
    if spelling.is_punctuation() {
      expect not spelling.text.bytes.any(it => it is 'a'..='z' | 'A'..='Z' | '0'..='9')
    }
  }
}
