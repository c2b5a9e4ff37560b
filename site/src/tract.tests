import ./shapes { shape_of }

// The shapes that the tract goes through in the next two seconds.
fn shapes_after(edit tract: Tract, cue: Cue) -> List<Shape> {
  tract.follow(cue)
  var seen = List<Shape>()
  for _ in 0..400 {
    tract.advance(0.005)
    if seen.last() != tract.shape() { seen.push(tract.shape()) }
  }

  seen
}

test "a vowel is held until the finish, and only then turns and closes" {
  var tract = Tract()
  expect shapes_after(edit tract, :begin([:s, :m], :igh, 0)) == [:rest, :behind_teeth, :lips, :ah]
  expect shapes_after(edit tract, :glide(7)) == [:ah]
  expect tract.pitch.is_near(7.0, 0.001) and not tract.is_still()
  expect shapes_after(edit tract, :finish([:l])) == [:ee, :l, :rest]
  expect tract.pitch.is_near(7.0, 0.001) and tract.is_still()
}

test "the briefest tap still sings the whole syllable" {
  var tract = Tract()
  tract.follow(:begin([:m], :oo, 0))
  expect shapes_after(edit tract, :finish([:n])) == [:rest, :lips, :oo, :behind_teeth, :rest]
}

test "a glide during the opening consonants is where the vowel lands" {
  var tract = Tract()
  tract.follow(:begin([:s, :t], :ar, 0))
  _ = shapes_after(edit tract, :glide(5))
  expect tract.pitch.is_near(5.0, 0.001)
}

test "the voice keeps up with a flurry of keys" {
  var tract = Tract()
  for _ in 0..30 {
    tract.follow(:begin([:s, :t, :r], :e, 0))
    tract.follow(:finish([:ng, :th, :s]))
    tract.advance(0.03)
  }

  tract.follow(:begin([], :oo, 0))
  tract.advance(0.1)
  expect tract.shape() == :oo
}

test "a doubled consonant is sung once" {
  expect gestures.close(:e, [:g, :g]) == gestures.close(:e, [:g])
  expect gestures.open([:l, :l], :ah) == gestures.open([:l], :ah)
}

test "every closing consonant that has a shape of its own is made after the finish" {
  consonant = each(Sound.all.filter(it => not it.is_vowel() and it != :h))
  var tract = Tract()
  _ = shapes_after(edit tract, :begin([], :ah, 0))
  expect shapes_after(edit tract, :finish([consonant])) == [shape_of(consonant, vowel: :ah), :rest]
}

test "a second glide to the same note changes nothing" (pitch: Pitch, milliseconds: u8) {
  var tract = Tract()
  tract.follow(:begin([:s, :l], :ee, 0))
  tract.advance(F64(milliseconds) / 1000.0)
  tract.follow(:glide(pitch))
  once = copy tract
  tract.follow(:glide(pitch))
  expect tract == once
}
