// Splits a lyric into syllables, and a syllable into the parts that a key press sings.
import ./sounds { Sound }
import ./spelling { Spelling, read_spellings, typed }

// A syllable keeps the spaces, punctuation and silent words beside it, so nothing typed is lost.
pub data Syllable { spellings: List<Spelling> = [] }

// The opening is sung as a key goes down, one sound is held, and the closing waits for the release.
pub data Parts { opening: List<Sound> = [], held: Sound, closing: List<Sound> = [] }

pub const hum = Parts { held: :m }

spec fn joined(syllables: [Syllable]) -> [Spelling] { syllables.flat_map(it => it.spellings) }

spec fn vowels(spellings: [Spelling]) -> Int {
  spellings.count(it => it.meaning is :sound(sound) and sound.manner == :vowel)
}

spec fn spells_a_sound(spelling: Spelling) -> Bool { spelling.meaning is :sound(_) }

spec fn ends_with_gap(spellings: [Spelling]) -> Bool { spellings.last()?.meaning == :gap }

spec fn may_break(left: [Spelling], right: [Spelling]) -> Bool {
  ends_with_gap(left) or (vowels(left) > 0 and vowels(right) > 0)
}

// Whether there's a sound, and somewhere after it a gap.
spec fn has_word_ending(spellings: [Spelling]) -> Bool {
  any at in 0..spellings.size {
    spellings[at].meaning == :gap and any it in spellings[..at] { spells_a_sound(it) }
  }
}

spec fn is_within_one_word(spellings: [Spelling]) -> Bool {
  every at in 0..spellings.size {
    if spells_a_sound(spellings[at]) { not has_word_ending(spellings[..at]) }
  }
}

spec fn leads_to_vowel(rest: [Spelling]) -> Bool {
  rest.size > 0
    and rest[0].meaning is :sound(sound)
    and (sound.manner == :vowel or leads_to_vowel(rest[1..]))
}

pub fn split_syllables(text: Str) -> List<Syllable> {
  // Joined together, the syllables are the typed text, byte for byte, with the same flags.
  claim typed(joined(result)) == text.bytes
  claim joined(result) == read_spellings(text)

  // No vowel goes unsung because it shares a key with another.
  claim every syllable in result { vowels(syllable.spellings) <= 1 }

  // Inside a word, a break has a vowel on each side, so no consonant takes a key of its own.
  claim every at in 1..result.size { may_break(result[at - 1].spellings, result[at].spellings) }

  // Nor does anything silent, unless it's all that was typed. And two sung words never share a key.
  claim every syllable in result { syllable.spellings.size > 0 }
  claim if result.size > 1 {
    every syllable in result {
      any it in syllable.spellings { spells_a_sound(it) }
    }
  }

  claim every syllable in result { is_within_one_word(syllable.spellings) }

  spellings = read_spellings(text)
  var syllables = List<Syllable>(), current = Syllable {}
  for at, spelling in spellings {
    invariant joined(syllables) + current.spellings == spellings[..at]
    invariant every i in 1..syllables.size {
      may_break(syllables[i - 1].spellings, syllables[i].spellings)
    }

    // A break inside a word was made only because a vowel was on its way.
    invariant if syllables.last() is some(before)
        and not may_break(before.spellings, current.spellings) {
      vowels(before.spellings) > 0
        and not ends_with_gap(current.spellings)
        and leads_to_vowel(spellings[at..])
    }

    invariant every syllable in syllables {
      any it in syllable.spellings { spells_a_sound(it) }
    }

    // After any break a sound is on its way, so the last syllable gets one too.
    invariant syllables.is_empty()
      or (any it in current.spellings { spells_a_sound(it) })
      or any it in spellings[at..] { spells_a_sound(it) }
    invariant every syllable in syllables { is_within_one_word(syllable.spellings) }
    invariant is_within_one_word(current.spellings)

    // Once a word has ended, the next one can only begin just after a gap, where there's a break.
    invariant if has_word_ending(current.spellings) {
      ends_with_gap(current.spellings) or not word_has_sound(spellings[at..])
    }

    if current.ends_before(spellings[at..]) {
      syllables.push(current)
      current = Syllable {}
    }

    current.spellings.push(spelling)
  }

  if not current.spellings.is_empty() { syllables.push(current) }
  syllables
}

pub fn Syllable.text(self) -> Text {
  claim result.bytes == typed(@spellings)

  @spellings.map(it => it.text).join("")
}

pub fn Syllable.ends_line(self) -> Bool { @ending().any(it => it.text == "\n") }

pub fn Syllable.has_space_after(self) -> Bool {
  @ending().any(it => it.text is " " | "\t" | "\u{a0}")
}

// What follows the last sound. A song's first syllable may have spaces and lines before it too.
fn Syllable.ending(self) -> [Spelling] {
  last_sound = @spellings.find_last_where(it => it.is_sound()) else return @spellings
  @spellings[last_sound + 1..]
}

pub spec fn sounds_in(spellings: [Spelling]) -> [Sound] {
  spellings.flat_map(it => if it.meaning is :sound(sound) { [sound] } else { [] })
}

pub fn Syllable.sounds(self) -> List<Sound> {
  claim result == sounds_in(@spellings)

  @spellings.filter_map(it => it.sound())
}

fn Syllable.has_sound(self) -> Bool { @spellings.any(it => it.is_sound()) }

fn Syllable.vowel_count(self) -> Int { @spellings.count(it => it.is_vowel()) }

// Silent words can make a syllable very long, so each of these checks searches it only once the
// rest allows a break.
fn Syllable.ends_before(self, rest: [Spelling]) -> Bool {
  if @breaks_for_next_vowel(rest) { return true }
  @is_between_words(rest) and (@breaks_for_next_word(rest) or @breaks_for_next_line(rest))
}

// Two vowels never share a syllable.
fn Syllable.breaks_for_next_vowel(self, rest: [Spelling]) -> Bool {
  can_begin_syllable(rest) and @vowel_count() > 0
}

// Nor do the sounds of two words.
fn Syllable.breaks_for_next_word(self, rest: [Spelling]) -> Bool {
  word_has_sound(rest) and @has_sound()
}

// A silent word stays with the syllable before it, unless it begins a line that has its own.
fn Syllable.breaks_for_next_line(self, rest: [Spelling]) -> Bool {
  @is_between_lines() and line_has_sound(rest) and @has_sound()
}

fn Syllable.is_between_words(self, rest: [Spelling]) -> Bool {
  @spellings.last()?.meaning == :gap and begins_word(rest)
}

// Whether it has a line break that no word has followed yet, not even a silent one.
fn Syllable.is_between_lines(self) -> Bool {
  @spellings.last_where(it => it.text == "\n" or not it.is_punctuation())?.text == "\n"
}

fn word_has_sound(rest: [Spelling]) -> Bool {
  rest.first_where(it => it.is_sound() or it.meaning == :gap) is some(first) and first.is_sound()
}

fn line_has_sound(rest: [Spelling]) -> Bool {
  rest.first_where(it => it.is_sound() or it.text == "\n") is some(first) and first.is_sound()
}

// An opening quote or bracket goes with the word that follows it.
fn begins_word(rest: [Spelling]) -> Bool {
  rest.first_where(it => it.meaning != :mark) is some(first) and first.meaning != :gap
}

// Singers hold a vowel for as long as they can, so the next syllable takes as many of the
// consonants between two vowels as could begin a word.
fn can_begin_syllable(rest: [Spelling]) -> Bool {
  claim if rest.size > 0 and rest[0].is_vowel() { result }
  claim if result { leads_to_vowel(rest) }

  nearby = rest[..min(rest.size, 4)]
  vowel_at = nearby.find_where(it => it.is_vowel()) else return false
  if vowel_at == 0 { return true }
  consonants = nearby[..vowel_at].filter_map(it => it.sound())
  consonants.size == vowel_at and can_begin_word(consonants)
}

fn can_begin_word(consonants: [Sound]) -> Bool {
  match consonants {
    [only] => only != :ng
    [:b | :f | :g | :k | :p, :l | :r] => true
    [:d | :t | :th, :r | :w] => true
    [:k, :w] | [:sh, :r] => true
    [:s, :k | :l | :m | :n | :p | :t | :w] => true
    [:s, :k | :p | :t, :r] | [:s, :p, :l] | [:s, :k, :w] => true
    else => false
  }
}

spec fn can_be_held(sound: Sound) -> Bool { sound.manner is not :stop | :affricate | :breath }

// Every sound is sung once, in order, and all that follows the held one is kept for the release.
pub spec fn is_divided(sounds: [Sound], parts: Parts) -> Bool {
  is_whole = parts.opening + [parts.held] + parts.closing == sounds
  if sounds.any(it => it.is_vowel()) {
    is_whole and parts.held.is_vowel() and not parts.opening.any(it => it.is_vowel())
  } else if sounds.any(can_be_held) {
    is_whole and can_be_held(parts.held) and not parts.opening.any(can_be_held)
  } else {
    parts.opening == sounds and parts.held == :m and parts.closing.is_empty()
  }
}

// A word with no vowel is held on a consonant, as in "hmm" or "shh". Failing that, it's hummed.
pub fn divide(sounds: [Sound]) -> Parts {
  claim is_divided(sounds, result)

  at = sounds.find_where(it => it.is_vowel())
    else sounds.find_where(it => it.manner is :nasal | :fricative | :glide)
    else return Parts { ..hum, opening: sounds }
  Parts { opening: sounds[..at], held: sounds[at], closing: sounds[at + 1..] }
}
