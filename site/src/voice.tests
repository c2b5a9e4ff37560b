import ./singer { Pitch }
import ./sounds { Sound }

fn listen(edit voice: Voice, milliseconds: Size) -> List<F64> {
  var samples = List.filled(sample_rate * milliseconds / 1000, F32(0.0))
  voice.fill(edit samples)
  samples.map(it => F64(it))
}

fn held(sound: Sound, pitch: Pitch = 0, timbre: Timbre = :deep) -> List<F64> {
  var voice = Voice(timbre)
  voice.follow(:begin([], sound, pitch))
  _ = listen(edit voice, 120)
  listen(edit voice, 100)
}

fn level(samples: [F64]) -> F64 { (samples.sum(it => it * it) / F64(samples.size)).sqrt() }

// How much of one frequency a sound has.
fn strength(samples: [F64], hertz: F64) -> F64 {
  var real = 0.0, imaginary = 0.0
  for at, sample in samples {
    angle = tau * hertz * F64(at) / F64(sample_rate)
    real += sample * angle.cos()
    imaginary += sample * angle.sin()
  }

  real.hypot(imaginary) / F64(samples.size)
}

fn band(samples: [F64], harmonics: [Int]) -> F64 {
  harmonics.sum(it => strength(samples, 110.0 * F64(it)))
}

test "the voice is silent before a key goes down, and again after" {
  var voice = Voice(:warm)
  expect level(listen(edit voice, 50)) < 0.000001
  voice.follow(:begin([:m], :oo, 0))
  expect level(listen(edit voice, 300)) > 0.1
  voice.follow(:finish([:n]))
  _ = listen(edit voice, 800)
  expect level(listen(edit voice, 50)) < 0.0001
}

test "a key sounds at its own pitch" {
  (timbre, pitch, hertz) =
    each((Timbre.deep, 12, 220.0), (Timbre.warm, 7, 261.6), (Timbre.small, 9, 440.0))
  samples = held(:oo, pitch: pitch, timbre: timbre)
  for ratio in [0.5, 0.944, 1.059] {
    expect strength(samples, hertz) > 3.0 * strength(samples, hertz * ratio)
  }
}

test "every vowel is about as loud, in every voice, high or low" {
  vowel = each(Sound.all.filter(it => it.is_vowel()))
  expect 0.11 < level(held(vowel, pitch: each(0, 8, 17), timbre: each(Timbre.all))) < 0.22
}

test "ah is strong near 1,100 Hz, and ee near 2,300 Hz" {
  expect band(held(:ah), [10, 11]) > 5.0 * band(held(:ee), [10, 11])
  expect band(held(:ee), [20, 21]) > 3.0 * band(held(:ah), [20, 21])
}

test "s hisses higher than sh, and only z buzzes too" {
  (middle, high) = ([26, 27, 28, 29, 30], [56, 57, 58, 59, 60])
  expect band(held(:s), high) > 2.0 * band(held(:s), middle)
  expect band(held(:sh), middle) > 2.0 * band(held(:sh), high)
  expect band(held(:z), [1, 2]) > 20.0 * band(held(:s), [1, 2])
}

test "no syllable has a click or a blast that would wake a child" (
  sounds: (Sound, Sound, Sound),
  pitch: Pitch,
  timbre: Timbre,
) {
  var voice = Voice(timbre)
  voice.follow(:begin([sounds.0], sounds.1, pitch))
  voice.follow(:finish([sounds.2]))
  expect listen(edit voice, 400).all(it => it.abs() < 0.75)
}
