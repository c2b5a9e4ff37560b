// The shapes that the mouth takes: how each one sounds, and how it looks.
import ./sounds { Sound }

// Formants are the mouth's three lowest resonances, in hertz, for a deep voice. The other columns
// go from 0 to 1, and give how far the lips part and spread, how much of the opening the teeth
// fill, and how high the tongue is.
pub table Shape  | formants: (F64, F64, F64) | gap: F64 | width: F64 | teeth: F64 | tongue: F64 {
  rest           | (500.0, 1400.0, 2500.0)   | 0.0      | 0.6        | 0.2        | 0.2
  a              | (720.0, 1680.0, 2450.0)   | 0.85     | 0.9        | 0.2        | 0.3
  ah             | (740.0, 1150.0, 2550.0)   | 1.0      | 0.65       | 0.15       | 0.15
  aw             | (560.0, 850.0, 2500.0)    | 0.85     | 0.35       | 0.1        | 0.15
  ay             | (450.0, 2020.0, 2600.0)   | 0.5      | 0.92       | 0.35       | 0.45
  e              | (560.0, 1800.0, 2500.0)   | 0.62     | 0.82       | 0.3        | 0.35
  ee             | (280.0, 2280.0, 3000.0)   | 0.3      | 1.0        | 0.7        | 0.6
  er             | (470.0, 1330.0, 1650.0)   | 0.4      | 0.42       | 0.35       | 0.5
  i              | (400.0, 1950.0, 2570.0)   | 0.4      | 0.85       | 0.5        | 0.5
  o              | (640.0, 980.0, 2500.0)    | 0.9      | 0.48       | 0.12       | 0.15
  oh             | (470.0, 880.0, 2400.0)    | 0.65     | 0.22       | 0.05       | 0.15
  oo             | (310.0, 850.0, 2250.0)    | 0.35     | 0.05       | 0.0        | 0.15
  u              | (630.0, 1220.0, 2480.0)   | 0.65     | 0.6        | 0.22       | 0.25
  uu             | (440.0, 1080.0, 2280.0)   | 0.42     | 0.25       | 0.12       | 0.2
  lips           | (240.0, 950.0, 2200.0)    | 0.0      | 0.5        | 0.0        | 0.2
  lip_and_teeth  | (300.0, 1100.0, 2150.0)   | 0.14     | 0.7        | 1.0        | 0.1
  between_teeth  | (300.0, 1400.0, 2600.0)   | 0.3      | 0.7        | 0.4        | 1.0
  behind_teeth   | (260.0, 1650.0, 2650.0)   | 0.26     | 0.82       | 0.92       | 0.8
  palate         | (290.0, 1900.0, 2600.0)   | 0.36     | 0.35       | 0.92       | 0.6
  front_of_velum | (260.0, 2200.0, 2700.0)   | 0.38     | 0.75       | 0.35       | 0.6
  back_of_velum  | (260.0, 1500.0, 2100.0)   | 0.4      | 0.5        | 0.3        | 0.55
  l              | (340.0, 1050.0, 2850.0)   | 0.52     | 0.62       | 0.25       | 0.95
  r              | (330.0, 1080.0, 1420.0)   | 0.3      | 0.25       | 0.45       | 0.55
  w              | (290.0, 620.0, 2200.0)    | 0.18     | 0.0        | 0.0        | 0.15
}

// A few consonants lean toward the vowel of their syllable.
pub fn shape_of(sound: Sound, vowel: Shape = :u) -> Shape {
  match sound {
    :a => :a
    :ah | :ar | :igh | :ow => :ah
    :aw | :ore | :oy => :aw
    :ay => :ay
    :e => :e
    :ee | :y => :ee
    :er => :er
    :i => :i
    :o => :o
    :oh => :oh
    :oo => :oo
    :u => :u
    :uu => :uu
    :b | :m | :p => :lips
    :f | :v => :lip_and_teeth
    :dh | :th => :between_teeth
    :d | :n | :s | :t | :z => :behind_teeth
    :ch | :j | :sh | :zh => :palate
    :g | :k | :ng => if vowel.formants.1 > 1500.0 { :front_of_velum } else { :back_of_velum }
    :h => vowel
    :l => :l
    :r => :r
    :w => :w
  }
}

// Some vowels end somewhere else. A singer holds "night" on "ah", and turns to "ee" at the last.
pub table last_shape_of(sound: Sound) -> Shape? {
  :ay or :igh or :oy => :ee
  :oh or :ow         => :oo
  :ar or :ore        => :er
  else               => none
}

// The band of noise that air makes as it's forced through a shape.
pub data Hiss { hertz: F64, bandwidth: F64, loudness: F64 }

pub table hiss_of(shape: Shape) -> Hiss {
  :behind_teeth   => Hiss { hertz: 6400.0, bandwidth: 3000.0, loudness: 1.0 }
  :palate         => Hiss { hertz: 3100.0, bandwidth: 2000.0, loudness: 1.0 }
  :front_of_velum => Hiss { hertz: 2700.0, bandwidth: 900.0, loudness: 1.0 }
  :back_of_velum  => Hiss { hertz: 1550.0, bandwidth: 600.0, loudness: 1.2 }
  :between_teeth  => Hiss { hertz: 7000.0, bandwidth: 9000.0, loudness: 0.3 }
  :lip_and_teeth  => Hiss { hertz: 4200.0, bandwidth: 9000.0, loudness: 0.35 }
  else            => Hiss { hertz: 900.0, bandwidth: 1600.0, loudness: 0.8 }
}
