// The song that's open.
import ./syllables { split_syllables }

pub var words = "Twing-kul, twing-kul, litul star,\nHow igh wunder wut yoo ar."
pub live syllables = split_syllables(@words)

pub fn set_words(words: Str) { @words = words }
