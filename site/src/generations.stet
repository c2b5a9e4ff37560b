// How a song changes as it's handed down. Each generation swaps one more pair of similar sounds.
import ./sounds { Sound }
import ./spelling { Spelling, match_capital }
import ./syllables { Parts, Syllable, divide, is_divided, sounds_in }

pub const last_generation = 12

// Generation 0 is the parent who typed the song.
pub type Generation = Int where 0 <= it <= last_generation

// Vowels and consonants take turns, and the subtlest changes come first.
pub const swaps: [(Sound, Sound); 12] = [
  (:u, :o), (:t, :d), (:i, :e), (:w, :v), (:ee, :ay), (:p, :f),
  (:igh, :oy), (:s, :sh), (:oh, :oo), (:k, :ch), (:ar, :ore), (:l, :r),
]

pub fn inherit(sound: Sound, generation: Generation) -> Sound {
  // The parent sings what was typed.
  claim if generation == 0 { result == sound }

  // No syllable loses the vowel that it's held on, or gains a second.
  claim result.is_vowel() == sound.is_vowel()

  if generation == 0 { return sound }
  learned = inherit(sound, generation - 1)
  (one, other) = swaps[generation - 1]
  if learned == one { other } else if learned == other { one } else { learned }
}

// Two sounds never merge, so the song doesn't wear down to mush.
pub proof fn sounds_stay_distinct(one: Sound, other: Sound, generation: Generation) {
  claim (inherit(one, generation) == inherit(other, generation)) == (one == other)

  if generation > 0 { sounds_stay_distinct(one, other, generation - 1) }
}

// Each notch exchanges the two sounds that the dial names, and leaves the rest as they were.
pub proof fn each_notch_swaps_one_pair(sound: Sound, generation: Generation) {
  require generation > 0

  (one, other) = (swaps[generation - 1].0, swaps[generation - 1].1)
  claim one != other
  claim inherit(sound, generation)
    == if sound == one {
      other
    } else if sound == other {
      one
    } else {
      inherit(sound, generation - 1)
    }

  claim if sound == one or sound == other { inherit(sound, generation - 1) == sound }
}

spec fn inherited_sounds(spellings: [Spelling], generation: Generation) -> [Sound] {
  sounds_in(spellings).map(it => inherit(it, generation))
}

pub fn inherited_parts(syllable: Syllable, generation: Generation) -> Parts {
  claim is_divided(inherited_sounds(syllable.spellings, generation), result)

  // No consonant that's typed after the vowel is sung before the release.
  claim every at, spelling in syllable.spellings {
    if spelling.is_vowel() {
      result.closing.ends_with(inherited_sounds(syllable.spellings[at + 1..], generation))
    }
  } by {
    closing_has_the_rest(syllable.spellings, at, generation, result)
  }

  divide(syllable.sounds().map(it => inherit(it, generation)))
}

proof fn closing_has_the_rest(
  spellings: [Spelling],
  at: Int,
  generation: Generation,
  parts: Parts,
) {
  require 0 <= at < spellings.size and spellings[at].is_vowel()
  require is_divided(inherited_sounds(spellings, generation), parts)
  claim parts.closing.ends_with(inherited_sounds(spellings[at + 1..], generation))

  if spellings[at].meaning is :sound(vowel) {
    prove sounds_in(spellings)
      == sounds_in(spellings[..at]) + [vowel] + sounds_in(spellings[at + 1..])
  }
}

pub fn inherited_letters(spelling: Spelling, generation: Generation) -> Text {
  claim if generation == 0 { result == spelling.text }

  // The letters that are shown spell the sound that's sung.
  claim match spelling.meaning {
    :sound(sound) if inherit(sound, generation) != sound =>
      result.equals_no_case_ascii(inherit(sound, generation).spelling)
    else => result == spelling.text
  }

  sound = spelling.sound() else return spelling.text
  inherited = inherit(sound, generation)
  if inherited == sound { spelling.text } else { match_capital(inherited.spelling, spelling.text) }
}

pub fn descendant(generation: Generation) -> Text {
  match generation {
    0 => "You"
    1 => "Your child"
    2..=4 => "Your {"great-".repeat(generation - 2)}grandchild"
    else => "Your {generation - 2}× great-grandchild"
  }
}
