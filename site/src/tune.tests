// "c d / e" is a tune of two lines.
fn tune_of(score: Str) -> Tune { score.split('/').list().map(line => read_tune(line, 500)) }

test "a tune is cut where the words' lines end, as far as it goes" {
  phrases = read_tune("c d~e f", 500)
  expect cut_into_lines(phrases, [2, 1]) == tune_of("c d~e / f")
  expect cut_into_lines(phrases, [1, 4, 2]) == tune_of("c / d~e f")
  expect cut_into_lines([], [2]) == []
}

test "fitting note for note goes round, and makes one more line of what's left over" {
  phrases = read_tune("c d~e f", 500)
  expect fit_note_for_note(phrases, [2, 2, 4]) == tune_of("c d~e / f c / d~e f c d~e")
  expect fit_note_for_note(phrases, [1]) == tune_of("c / d~e f")
  expect fit_note_for_note(phrases, []) == tune_of("c d~e f")
  expect fit_note_for_note([], [2]) == []
}

test "a new melody replaces one line, even where the tune was going round" {
  (tune, melody) = (tune_of("c / d"), read_tune("g a", 500))
  expect with_melody(tune, 0, melody, 1) == tune_of("g a / d")
  expect with_melody(tune, 0, melody, 3) == tune_of("g a / d / c")
  expect with_melody(tune, 2, melody, 5) == tune_of("c / d / g a / d / c")
  expect with_melody([], 1, melody, 2) == tune_of("g a / g a")
}
