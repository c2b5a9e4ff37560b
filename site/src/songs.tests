import ./flags { unknown_spellings }
import ./syllables { split_syllables }
import ./tune { Note, melody_sizes }

test "each song is spelled by the chart, and has a phrase for every syllable of every line" {
  song = original(each(Title.all))
  expect unknown_spellings(split_syllables(song.words)) == []
  expect line_sizes_of(song.words) == melody_sizes(song.tune)
}

test "a written melody keeps time" {
  expect read_tune("c:2 b:0.5~F", 1000) == [
    Phrase { notes: [Note { pitch: 0, length: 1870 }], breath: 130 },
    Phrase {
      notes: [Note { pitch: 11, length: 500 }, Note { pitch: 17, length: 870 }],
      breath: 130,
    },
  ]
}
