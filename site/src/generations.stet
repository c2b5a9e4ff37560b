// How a song changes as it's handed down. Each generation swaps one more pair of similar sounds.
import ./sounds { Sound }
import ./spelling { Spelling, match_capital }
import ./syllables { Parts, Syllable, divide }

pub const last_generation = 12

// Generation 0 is the parent who typed the song.
pub type Generation = Int where 0 <= it <= last_generation

// Vowels and consonants take turns, and the subtlest changes come first.
pub const swaps: [(Sound, Sound); 12] = [
  (:u, :o), (:t, :d), (:i, :e), (:w, :v), (:ee, :ay), (:p, :f),
  (:igh, :oy), (:s, :sh), (:oh, :oo), (:k, :ch), (:ar, :ore), (:l, :r),
]

pub fn inherit(sound: Sound, generation: Generation) -> Sound {
  // The parent sings what was typed.
  claim if generation == 0 { result == sound }

  // No syllable loses the vowel that it's held on, or gains a second.
  claim result.is_vowel() == sound.is_vowel()

  if generation == 0 { return sound }
  learned = inherit(sound, generation - 1)
  (one, other) = swaps[generation - 1]
  if learned == one { other } else if learned == other { one } else { learned }
}

// Two sounds never merge, so the song doesn't wear down to mush.
pub proof fn sounds_stay_distinct(one: Sound, other: Sound, generation: Generation) {
  claim (inherit(one, generation) == inherit(other, generation)) == (one == other)

  if generation > 0 { sounds_stay_distinct(one, other, generation - 1) }
}

pub fn as_sung(syllable: Syllable, generation: Generation) -> Parts {
  divide(syllable.sounds().map(it => inherit(it, generation)))
}

pub fn as_written(spelling: Spelling, generation: Generation) -> Text {
  claim if generation == 0 { result == spelling.text }

  sound = spelling.sound() else return spelling.text
  inherited = inherit(sound, generation)
  if inherited == sound { spelling.text } else { match_capital(inherited.spelling, spelling.text) }
}

pub fn descendant(generation: Generation) -> Text {
  match generation {
    0 => "You"
    1 => "Your child"
    2..=4 => "Your {"great-".repeat(generation - 2)}grandchild"
    else => "Your {generation - 2}× great-grandchild"
  }
}
