import ./songs { Title, original }

test "whole words are respelled, and keep their capitals and punctuation" {
  expect respell("“Don’t cry,\nmy baby-love.”") == "“Dohnt krigh,\nmigh baybee-luv.”"
  expect respell("theme mé a2") == "theme mé a2"
}

test "a single quote at the end of a word is no part of it" {
  expect respell("'my love' ‘don’t cry’") == "'migh luv' ‘dohnt krigh’"
  expect suggestions("'love' ‘don’t’") == [("love", "luv"), ("don’t", "dohnt")]
}

test "a hyphenated word that's known without its hyphens is respelled as that word" {
  expect respell("Twin-kle, lul-la-by to-night") == "Twingkul, lulubigh tunight"
  expect respell("'ba-by' ‘do-n’t’") == "'baybee' ‘dohnt’"
  expect respell("don-'-t I-‘m") == "dohnt Ighm"
  expect respell("so-me") == "sum"  // Its parts are known too, but this rule comes first.
  expect suggestions("Ba-by, ba-by, baby") == [("ba-by", "baybee"), ("baby", "baybee")]
}

test "a hyphenated word whose parts are all known is respelled part by part" {
  expect respell("Rock-a-bye, hush-a-bye, baby-love") == "Rok-u-bigh, hush-u-bigh, baybee-luv"
  expect respell("baby-Love “baby”-love 'my'-love") == "baybee-Luv “baybee”-luv 'migh'-luv"
  expect suggestions("Hush-a-bye") == [("hush-a-bye", "hush-u-bigh")]
}

test "any other word stays as typed, though a piece of it looks like English" {
  text = each("dhu be-ter a-pul", "I-o-na", "my-moon", "rock-'n'-roll", "ba-(by)", "Hawai‘i")
  expect respell(text) == text and suggestions(text).is_empty()
}

test "hush needs no change, even to its capitals" {
  expect respell("HUSH, hush-HUSH, my") == "HUSH, hush-HUSH, migh"
  expect suggestions("HUSH, hush-HUSH, my") == [("my", "migh")]
}

test "a long dash, or a hyphen with a space beside it, separates two words" {
  expect respell("moon - my, moon—my") == "moon - migh, moon—migh"
  dash = each("–", "--", "- ", " -", "-\n")
  expect respell("moon{dash}my") == "moon{dash}migh"
}

test "a double quote or a bracket separates two words" {
  expect respell("my(love) my“love”") == "migh(luv) migh“luv”"
}

test "each word is suggested once" {
  expect suggestions("The moon, the sky") == [("the", "dhu"), ("sky", "skigh")]
}

test "every respelling is on the chart, and needs no respelling itself" {
  for _, respelled in dictionary {
    expect read_spellings(respelled).all(it => it.sound() is not none)
    expect respell(respelled) == respelled
  }
}

test "the songs that come with the page need no respelling" {
  expect suggestions(original(each(Title.all)).words).is_empty()
}

test "nothing changes unless something was suggested" (text: Text) {
  expect (respell(text) == text) == suggestions(text).is_empty()
}

const punctuation: List<Text> = [
  "'", "’", "‘", "\"", "“", "”", "(", ")", "-", "–", "—", " ", "\n", "\r", "\t", "\u{a0}",
  ",", ".", ";", ":", "!", "?", "…",
]

fn pick(choices: [Text], draw: u8) -> Text { choices[Int(draw) % choices.size] }

fn draw_punctuation(draws: [u8]) -> Text { draws.map(it => pick(punctuation, it)).join("") }

test "a known word is found whatever punctuation is around it" (
  opening: List<u8>,
  word: u8,
  closing: List<u8>,
) {
  (before, after) = (draw_punctuation(opening), draw_punctuation(closing))
  english = pick(dictionary.keys(), word)
  respelled = dictionary[english]
  expect respell(before + english + after) == before + respelled + after
  expect suggestions(before + english + after) == suggestions(english)
}

// Lyrics are drawn as words and built into text, so that the test knows where each word begins and
// ends without reading the text as the code does.
const known_words = dictionary.keys() + ["hush"]
const other_parts: List<Text> = ["ba", "ter", "moon", "o", "s", "é", "2", "o'er", "we’ll", "a‘i"]

type Part = known(u8) | other(u8) | hush

// Each bit of `cuts` says whether a hyphen follows that letter.
type Word = cut_up(known: u8, cuts: u16) | compound(first: Part, rest: List<Part>)
type Capitals = lower | initial | upper
data Drawn { word: Word, capitals: Capitals, closing: List<u8>, gap: u8, opening: List<u8> }

const gaps: List<Text> = [" ", "\n", "\u{a0}", ",", "…", "—", "–", "--", " - ", "- ", " -"]

fn Part.letters(self) -> Text {
  match self {
    :known(draw) => pick(known_words, draw)
    :other(draw) => pick(other_parts, draw)
    :hush => "hush"
  }
}

fn hyphenate(word: Str, cuts: Int) -> Text {
  var text = ""
  for at in 0..word.size {
    text += word[at..at + 1]
    if at < word.size - 1 and ((cuts >> at) & 1) == 1 { text += "-" }
  }

  text
}

fn capitalize(word: Str) -> Text {
  initial = word.first_chars(1)
  initial.upper_ascii() + word[initial.size..]
}

fn Drawn.typed(self) -> Text {
  text = match @word {
    :cut_up(known, cuts) => hyphenate(pick(known_words, known), cuts)
    :compound(first, rest) => first.letters() + rest.map(it => "-{it.letters()}").join("")
  }

  match @capitals {
    :lower => text
    :initial => capitalize(text)
    :upper => text.upper_ascii()
  }
}

fn usual_respelling(word: Str) -> Text? {
  if word.lower_ascii() == "hush" { return word }
  respelled = try dictionary.get(word.lower_ascii())
  if word[0] is 'A'..='Z' { capitalize(respelled) } else { respelled }
}

// README.md's three rules, for one word.
fn by_the_rules(word: Str) -> Text {
  parts = word.split_text("-")
  if usual_respelling(parts.join("")) is some(whole) { return whole }
  known = parts.filter_map(it => usual_respelling(it))
  if known.size == parts.size { known.join("-") } else { word }
}

test "whole words change by the rules, just those are suggested, and the rest stays as typed" (
  lyric: List<Drawn>,
) {
  var text = "", expected = "", changes = List<(Text, Text)>()
  for drawn in lyric {
    typed = drawn.typed()
    respelled = by_the_rules(typed)
    between =
      draw_punctuation(drawn.closing) + pick(gaps, drawn.gap) + draw_punctuation(drawn.opening)
    text += typed + between
    expected += respelled + between
    change = (typed.lower_ascii(), respelled.lower_ascii())
    if respelled != typed and not changes.has(change) { changes.push(change) }
  }

  expect respell(text) == expected
  expect suggestions(text) == changes
  expect suggestions(expected).is_empty()
}

test "a known word is respelled whole, wherever its hyphens fall" {
  for word in known_words {
    for cuts in 0..1 << (word.size - 1) {
      expect respell(hyphenate(word, cuts)) == usual_respelling(word)
    }
  }
}

// Otherwise a word that was respelled part by part could be suggested again, as a whole.
test "no known word can be made by joining respellings" {
  respellings = Set.of(known_words.filter_map(it => usual_respelling(it)))
  for word in known_words {
    for cuts in 1..1 << (word.size - 1) {
      expect not hyphenate(word, cuts).split_text("-").all(it => respellings.has(it))
    }
  }
}

type Scrap = letters(Part) | hyphen | mark(u8)

test "however words and punctuation are jumbled, one Respell does all that was suggested" (
  scraps: List<Scrap>,
) {
  text = scraps
    .map(scrap => match scrap {
      :letters(part) => part.letters()
      :hyphen => "-"
      :mark(draw) => pick(punctuation, draw)
    })
    .join("")
  expect (respell(text) == text) == suggestions(text).is_empty()
  expect suggestions(respell(text)).is_empty()
}
