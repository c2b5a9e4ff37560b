// The chart: every sound that the voice can make, and the one way to spell each.

// How a sound is made. A stop blocks the air and lets it burst, a fricative hisses, an affricate is
// a stop that opens into a hiss, a nasal hums, and a glide is a vowel in passing.
pub type Manner = vowel | stop | affricate | fricative | nasal | glide | breath

// In an example, brackets mark the letters that make the sound.
pub table Sound | spelling: Str | example: Str | manner: Manner {
  a             | "a"           | "c[a]t"      | :vowel
  ah            | "ah"          | "sp[a]"      | :vowel
  ar            | "ar"          | "st[ar]"     | :vowel
  aw            | "aw"          | "y[aw]n"     | :vowel
  ay            | "ay"          | "d[ay]"      | :vowel
  e             | "e"           | "b[e]d"      | :vowel
  ee            | "ee"          | "sl[ee]p"    | :vowel
  er            | "er"          | "h[er]"      | :vowel
  i             | "i"           | "w[i]sh"     | :vowel
  igh           | "igh"         | "n[igh]t"    | :vowel
  o             | "o"           | "t[o]p"      | :vowel
  oh            | "oh"          | "g[o]"       | :vowel
  oo            | "oo"          | "m[oo]n"     | :vowel
  ore           | "or"          | "f[or]"      | :vowel
  ow            | "ow"          | "[ow]l"      | :vowel
  oy            | "oy"          | "t[oy]"      | :vowel
  u             | "u"           | "h[u]sh"     | :vowel
  uu            | "uu"          | "g[oo]d"     | :vowel
  b             | "b"           | "[b]ed"      | :stop
  ch            | "ch"          | "[ch]in"     | :affricate
  d             | "d"           | "[d]oze"     | :stop
  dh            | "dh"          | "[th]e"      | :fricative
  f             | "f"           | "[f]ar"      | :fricative
  g             | "g"           | "[g]o"       | :stop
  h             | "h"           | "[h]ug"      | :breath
  j             | "j"           | "[j]oy"      | :affricate
  k             | "k"           | "[k]iss"     | :stop
  l             | "l"           | "[l]ove"     | :glide
  m             | "m"           | "[m]oon"     | :nasal
  n             | "n"           | "[n]ap"      | :nasal
  ng            | "ng"          | "si[ng]"     | :nasal
  p             | "p"           | "[p]at"      | :stop
  r             | "r"           | "[r]ock"     | :glide
  s             | "s"           | "[s]oft"     | :fricative
  sh            | "sh"          | "hu[sh]"     | :fricative
  t             | "t"           | "[t]oe"      | :stop
  th            | "th"          | "ba[th]"     | :fricative
  v             | "v"           | "do[v]e"     | :fricative
  w             | "w"           | "[w]arm"     | :glide
  y             | "y"           | "[y]ou"      | :glide
  z             | "z"           | "do[z]e"     | :fricative
  zh            | "zh"          | "u[s]ual"    | :fricative
}

pub fn Sound.is_vowel(self) -> Bool {
  // So a vowel letter is always read as a vowel, which the rules for "y" and "r" rely on.
  claim result == (@spelling[0] is 'a' | 'e' | 'i' | 'o' | 'u')

  @manner == :vowel
}

pub fn spell(sounds: [Sound]) -> Text { sounds.map(sound => sound.spelling).join("") }
