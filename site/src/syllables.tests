fn split(text: Str) -> Text { split_syllables(text).map(it => it.text()).join("|") }

test "each vowel gets a syllable" {
  expect split("lulubigh") == "lu|lu|bigh"
  expect split("kwighet") == "kwigh|et"
  expect split("sleep tight") == "sleep |tight"
}

test "consonants go with the next vowel if they could begin a word" {
  expect split("baybee") == "bay|bee"
  expect split("usleep") == "u|sleep"
  expect split("wunder") == "wun|der"
  expect split("ekstru") == "ek|stru"
  expect split("likwid") == "li|kwid"
  expect split("mushroom") == "mu|shroom"
  expect split("singing") == "sing|ing"
  expect split("littul") == "lit|tul"
}

test "a hyphen chooses the break" { expect split("sleep-ing") == "sleep-|ing" }

test "punctuation stays with its word, and never takes a key of its own" {
  expect split("  Oh, “hush” — now!\n(goh)") == "  Oh, |“hush” — |now!\n|(goh)"
  expect split("mahmu'z") == "mah|mu'z"
  expect split("oh,oh") == "oh,|oh"
  expect split_syllables("").is_empty()
}

test "an unknown spelling stays where it was typed" {
  expect split("rocking 42 cats") == "roc|king 42 |cats"
}

test "a word with nothing to sing joins a syllable, on its own line if it can" {
  expect split("1. oh / lah 🌙\n2. (*) loo") == "1. oh / |lah 🌙\n|2. (*) loo"
  expect split("* *\noh\n* * *\n\n« shh »\n*") == "* *\noh\n* * *\n\n|« shh »\n*"
  expect split("sk-y c t") == "sk-y c |t"
  expect split("/ 🌙\n2.") == "/ 🌙\n2."
}

test "a syllable is held on its vowel" {
  expect divide([:s, :l, :ee, :p, :s]) == Parts { opening: [:s, :l], held: :ee, closing: [:p, :s] }
}

test "a word with no vowel is hummed or hushed" {
  expect split("hmm shh oh") == "hmm |shh |oh"
  expect divide([:h, :m]) == Parts { opening: [:h], held: :m }
  expect divide([:sh, :h]) == Parts { held: :sh, closing: [:h] }
  expect divide([:t]) == Parts { opening: [:t], held: :m }
  expect divide([]) == hum
}

test "the syllables' text joins up to whatever was typed" (text: Text) {
  expect split_syllables(text).map(it => it.text()).join("") == text
}

test "a word has as many syllables as vowels" (sounds: List<Sound>) {
  // The apostrophes keep two spellings from running together into a third.
  word = "ah'" + sounds.map(it => it.spelling).join("'")
  expect split_syllables(word).size == 1 + sounds.count(it => it.is_vowel())
}
