// Turns sounds into the timed movements of the mouth and breath that make them.
import ./shapes { Shape, last_shape_of, shape_of }
import ./sounds { Sound }

// Each goes from 0 to 1. Buzz and breath come from the throat, and hiss from the mouth. Muffle is
// how far the mouth is sealed.
pub data Air { buzz: F64 = 0.0, breath: F64 = 0.0, hiss: F64 = 0.0, muffle: F64 = 0.0 }

// The lags are how many seconds the mouth and the air take to get most of the way there.
pub data Gesture {
  shape: Shape,
  air: Air,
  seconds: F64,
  shape_lag: F64 = 0.014,
  air_lag: F64 = 0.006,
}

pub const rest = Gesture {
  shape: :rest,
  air: Air {},
  seconds: 0.02,
  shape_lag: 0.14,
  air_lag: 0.03,
}

// The opening consonants, and then the sound that's held.
pub fn open(opening: [Sound], held: Sound) -> List<Gesture> {
  vowel = shape_of(held)
  var gestures = List<Gesture>()
  for at, sound in opening {
    following = opening.get(at + 1) else held
    if sound == following { continue }
    gestures += consonant(sound, vowel)

    // The "t" of "top" has a puff of air after it, and the "t" of "stop" doesn't.
    if sound is :k | :p | :t and opening.get(at - 1) != :s {
      gestures.push(puff(shape_of(following, vowel: vowel)))
    }
  }

  gestures
    + [Gesture { shape: vowel, air: air_of(held), seconds: 0.08, shape_lag: 0.022, air_lag: 0.01 }]
}

// The end of the held sound, the closing consonants, and then silence.
pub fn close(held: Sound, closing: [Sound]) -> List<Gesture> {
  var gestures = List<Gesture>()
  if last_shape_of(held) is some(shape) {
    gestures.push(Gesture {
      shape,
      air: Air { buzz: 0.8 },
      seconds: 0.1,
      shape_lag: 0.045,
      air_lag: 0.04,
    })
  }

  for at, sound in closing {
    if sound == (closing.get(at - 1) else held) { continue }

    // No note is waiting on a closing consonant, so it can take longer than an opening one.
    gestures += consonant(sound, shape_of(held))
      .map(it => Gesture { ..it, seconds: it.seconds * 1.4 })
  }

  gestures + [rest]
}

fn consonant(sound: Sound, vowel: Shape) -> List<Gesture> {
  shape = shape_of(sound, vowel: vowel)
  air = air_of(sound)
  blocked = Gesture { shape, air: Air { buzz: air.buzz * 0.6, muffle: 1.0 }, seconds: 0.04 }
  match sound.manner {
    :stop => [blocked, Gesture { shape, air, seconds: 0.014, air_lag: 0.002 }]
    :affricate => [blocked, Gesture { shape, air, seconds: 0.06, air_lag: 0.003 }]
    :fricative => [Gesture { shape, air, seconds: 0.085, air_lag: 0.014 }]
    :nasal | :glide | :breath | :vowel => [Gesture { shape, air, seconds: 0.06, air_lag: 0.01 }]
  }
}

fn puff(shape: Shape) -> Gesture {
  Gesture { shape, air: Air { breath: 1.0 }, seconds: 0.035, shape_lag: 0.022 }
}

fn air_of(sound: Sound) -> Air {
  match sound.manner {
    :vowel => Air { buzz: 1.0, breath: 0.05 }
    :glide => Air { buzz: 0.7 }
    :nasal => Air { buzz: 0.65, muffle: 0.85 }
    :breath => Air { breath: 1.0 }
    :stop | :affricate | :fricative => if is_voiced(sound) {
      Air { buzz: 0.35, hiss: 0.6, muffle: 0.3 }
    } else {
      Air { hiss: 1.0 }
    }
  }
}

fn is_voiced(sound: Sound) -> Bool { sound is :b | :d | :dh | :g | :j | :v | :z | :zh }
