fn tap(edit recording: Recording, syllable: Size, pitch: Int, from: Int, to: Int) {
  recording.hear(:begin([], :ah, pitch), syllable, from)
  recording.hear(:finish([]), syllable, to)
}

fn written(recording: Recording) -> List<Text> {
  recording.phrases.map(
    it => "{it.notes.map(note => "{note.pitch}:{note.length}").join("~")} +{it.breath}"
  )
}

test "notes, slurs and breaths keep their lengths" {
  var recording = Recording()
  tap(edit recording, 0, 4, 5000, 5300)
  recording.hear(:begin([], :ah, 0), 1, 5450)
  recording.hear(:glide(2), 1, 5650)
  recording.hear(:glide(2), 1, 5700)
  recording.hear(:finish([]), 1, 6250)
  expect written(recording) == ["4:300 +150", "0:200~2:600 +400"]
}

test "very long notes and silences are shortened" {
  var recording = Recording()
  tap(edit recording, 0, 4, 0, 60_000)
  tap(edit recording, 1, 5, 90_000, 90_100)
  expect written(recording) == ["4:10000 +1200", "5:100 +400"]
}

test "a syllable that's played again replaces the first try" {
  var recording = Recording()
  tap(edit recording, 0, 4, 0, 100)
  tap(edit recording, 1, 5, 150, 300)
  tap(edit recording, 1, 7, 900, 1400)
  expect written(recording) == ["4:100 +50", "7:500 +400"]
}

test "a held note that's taken back adds nothing to the one before it" {
  var recording = Recording()
  tap(edit recording, 0, 4, 0, 100)
  recording.hear(:begin([], :ah, 5), 1, 150)
  recording.take_back(1)
  recording.hear(:glide(9), 1, 400)
  if each(false, true) { recording.hear(:finish([]), 1, 600) }
  recording.end_note(700)
  expect written(recording) == ["4:100 +50"]
}

test "the time that's spent taking a note back isn't part of the tune" {
  var recording = Recording()
  tap(edit recording, 0, 4, 0, 100)
  tap(edit recording, 1, 5, 150, 300)
  recording.take_back(1)
  tap(edit recording, 1, 7, 900, 1400)
  expect written(recording) == ["4:100 +50", "7:500 +400"]
}
