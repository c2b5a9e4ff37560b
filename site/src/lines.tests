test "a line is a typed line that has a syllable" {
  expect lines_of("") == [] and lines_of(" \n") == []
  expect lines_of("guud night\nmigh moon\n\nhush now dhen\nsleep") == [2, 2, 3, 1]
  expect lines_of("\n \n…\nbaybee,\n(\n- moon\n\n") == [2, 1]
  expect lines_of("bay-\nbee\r\nshh\n123") == [1, 1, 1, 1]
}

const pieces = ["moon", "bay", "st", "y", "é", " ", "-", ",", "(", "”", "\n", "\n"]

type Piece = Int where 0 <= it < pieces.size

test "a line has the syllables that it would have alone" (drawn: List<Piece>) {
  words = "lah" + drawn.map(it => Text(pieces[it])).join("")
  lines = words.lines().filter(line => line.char_list().any(it => it is 'a'..='z' | 'é'))
  expect lines_of(words) == lines.map(it => split_syllables(it).size)
}

test "each syllable is found in its line" {
  expect [0, 1, 2, 3, 5, 6].map(it => locate([2, 1, 3], it))
    == [some((0, 0)), some((0, 1)), some((1, 0)), some((2, 0)), some((2, 2)), none]
}
