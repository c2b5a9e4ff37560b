import ./tune { Note, Tune, cut_into_lines, read_tune }

// "7:500~9:370 +130" is a syllable of two tones, and then a breath.
fn written(song: [SyllableNotes]) -> List<Text> {
  song.map(it => "{it.tones.map(tone => "{tone.pitch}:{tone.length}").join("~")} +{it.breath}")
}

fn sung(score: Str, size: LineSize) -> List<Text> {
  written(sing_line(read_tune(score, 500), size))
}

test "a line that matches its melody is sung as written" {
  expect sung("c g~a", 2) == ["0:370 +130", "7:500~9:370 +130"]
}

test "extra syllables divide the final pitch's time, and not the rest of its slur" {
  expect sung("c g:2", 3) == ["0:370 +130", "7:370 +130", "7:370 +130"]
  expect sung("a~g:2", 3) == ["9:500~7:203 +130", "7:203 +130", "7:204 +130"]
}

test "a line grows only to keep its syllables a quarter of a second apart" {
  expect sung("g:2", 4) == List.filled(4, Text("7:125 +125"))
  expect sung("g:2", 5) == List.filled(5, Text("7:125 +125"))

  tapped = Phrase { notes: [Note { pitch: 7, length: 100 }], breath: 1100 }
  expect written(sing_line([tapped], 2)) == ["7:470 +130", "7:300 +300"]
}

test "the last syllable carries the leftover notes, through their breaths" {
  expect sung("c d e~f g:2", 2) == ["0:370 +130", "2:500~4:500~5:500~7:870 +130"]

  longest = Phrase { notes: [Note { pitch: 7, length: 10_000 }], breath: 1200 }
  expect written(sing_line([longest, longest], 1)) == ["7:11200~7:10000 +1200"]
}

test "a tune that runs out of lines goes round again, and no tune sings nothing" {
  tune: Tune = [read_tune("c d", 500), read_tune("e", 500)]
  expect sing_song(tune, [2, 1, 2, 1]).map(it => it.tones[0].pitch) == [0, 2, 4, 0, 2, 4]
  expect sing_song([], [2]) == [] and sing_syllable([], [2], 0) is none
}

type FewSyllables = Int where 1 <= it <= 12

test "a song is sung the same whole as a syllable at a time" (
  cuts: List<FewSyllables>,
  drawn: List<FewSyllables>,
) {
  tune = cut_into_lines(read_tune("c d~e f:3 ".repeat(8), 300), cuts.map(it => LineSize(it)))
  sizes = drawn.map(it => LineSize(it))
  song = sing_song(tune, sizes)
  for at in 0..=song.size { expect sing_syllable(tune, sizes, at) == song.get(at) }
}
