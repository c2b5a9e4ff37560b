test "a line is a typed line that has a syllable" {
  expect line_sizes_of("") == [] and line_sizes_of(" \n") == []
  expect line_sizes_of("guud night\nmigh moon\n\nhush now dhen\nsleep") == [2, 2, 3, 1]
  expect line_sizes_of("\n \n…\nbaybee,\n(\n- moon\n\n") == [2, 1]
  expect line_sizes_of("bay-\nbee\r\nshh\n123") == [1, 1, 1]
  expect line_sizes_of("*\n1. baybee /\n* *\n2. moon\n*") == [2, 1] and line_sizes_of("*\n*") == [1]
}

const pieces = ["moon", "bay", "st", "y", "é", " ", "-", ",", "(", "”", "\n", "\n"]

type Piece = Int where 0 <= it < pieces.size

test "a line has the syllables that it would have alone" (drawn: List<Piece>) {
  words = "lah" + drawn.map(it => Text(pieces[it])).join("")
  lines = words.lines().filter(line => ["lah", "moon", "bay", "st"].any(it => line.contains(it)))
  expect line_sizes_of(words) == lines.map(it => split_syllables(it).size)
}

test "each syllable is found in its line" {
  expect [0, 1, 2, 3, 5, 6].map(it => locate([2, 1, 3], it))
    == [some((0, 0)), some((0, 1)), some((1, 0)), some((2, 0)), some((2, 2)), none]
}

const sung_words: List<Text> = ["moon", "baybee", "shh", "t", "(4get)", "“lah/”"]
const silent_words: List<Text> = ["/", "🌙", "12", "c", "y", "(*)", "«", "\u{200b}"]
const all_words: List<Text> = sung_words + silent_words
const gaps = [" ", " ", ". ", "-", " ( ", "\n", "\n", ",\r\n", "\n\n- "]

type Word = Int where 0 <= it < all_words.size
type Gap = Int where 0 <= it < gaps.size

fn lyric_of(drawn: [(Word, Gap)], keeps_silent_words: Bool) -> Text {
  var text = ""
  for (word, gap) in drawn {
    if keeps_silent_words or word < sung_words.size { text.add(all_words[word]) }
    text.add(gaps[gap])
  }

  text
}

test "a lyric is sung just as it would be without its silent words" (drawn: List<(Word, Gap)>) {
  (text, without) = (lyric_of(drawn, true), lyric_of(drawn, false))
  expect split_syllables(text).map(it => it.sounds())
    == split_syllables(without).map(it => it.sounds())
  expect line_sizes(split_syllables(text)) == line_sizes(split_syllables(without))
}

test "a flag is drawn with a syllable of its own line, if there is one" (drawn: List<(Word, Gap)>) {
  var line = 0, sounds = List<(Int, Int)>(), flags = List<(Int, Int)>()
  for at, syllable in split_syllables(lyric_of(drawn, true)) {
    for spelling in syllable.spellings {
      if spelling.text == "\n" { line += 1 }
      if spelling.meaning is :sound(_) { sounds.push((line, at)) }
      if spelling.meaning == :unknown { flags.push((line, at)) }
    }
  }

  for flag in flags {
    expect sounds.has(flag) or not sounds.any(it => it.0 == flag.0)
  }
}
