import ./songs { Title, original }

test "whole words are respelled, and keep their capitals and punctuation" {
  expect respell("“Don’t cry,\nmy baby-love.”") == "“Dohnt krigh,\nmigh baybee-luv.”"
  expect respell("theme mé a2") == "theme mé a2"
}

test "a single quote at the end of a word is no part of it" {
  expect respell("'my love' ‘don’t cry’") == "'migh luv' ‘dohnt krigh’"
  expect suggestions("'love' ‘don’t’") == [("love", "luv"), ("don’t", "dohnt")]
}

test "a hyphenated word that's known without its hyphens is respelled as that word" {
  expect respell("Twin-kle, lul-la-by to-night") == "Twingkul, lulubigh tunight"
  expect respell("'ba-by' ‘do-n’t’") == "'baybee' ‘dohnt’"
  expect suggestions("Ba-by, ba-by, baby") == [("ba-by", "baybee"), ("baby", "baybee")]
}

test "a hyphenated word whose parts are all known is respelled part by part" {
  expect respell("Rock-a-bye, hush-a-bye, baby-love") == "Rok-u-bigh, hush-u-bigh, baybee-luv"
  expect respell("baby-Love “baby”-love 'my'-love") == "baybee-Luv “baybee”-luv 'migh'-luv"
  expect suggestions("Hush-a-bye") == [("hush-a-bye", "hush-u-bigh")]
}

test "any other word stays as typed, though a piece of it looks like English" {
  text = each("dhu be-ter a-pul", "I-o-na", "my-moon", "rock-'n'-roll", "ba-(by)", "Hawai‘i")
  expect respell(text) == text and suggestions(text).is_empty()
}

test "hush needs no change, even to its capitals" {
  expect respell("HUSH, hush-HUSH, my") == "HUSH, hush-HUSH, migh"
  expect suggestions("HUSH, hush-HUSH, my") == [("my", "migh")]
}

test "a long dash, or a hyphen with a space beside it, separates two words" {
  expect respell("moon - my, moon—my") == "moon - migh, moon—migh"
  dash = each("–", "--", "- ", " -", "-\n")
  expect respell("moon{dash}my") == "moon{dash}migh"
}

test "each word is suggested once" {
  expect suggestions("The moon, the sky") == [("the", "dhu"), ("sky", "skigh")]
}

test "every respelling is on the chart, and needs no respelling itself" {
  for _, respelled in dictionary {
    expect read_spellings(respelled).all(it => it.sound() is not none)
    expect respell(respelled) == respelled
  }
}

test "the songs that come with the page need no respelling" {
  expect suggestions(original(each(Title.all)).words).is_empty()
}

test "nothing changes unless something was suggested" (text: Text) {
  expect (respell(text) == text) == suggestions(text).is_empty()
}

const punctuation: List<Text> = [
  "'", "’", "‘", "\"", "“", "”", "(", ")", "-", "–", "—", " ", "\n", "\r", "\t", "\u{a0}",
  ",", ".", ";", ":", "!", "?", "…",
]

fn pick(choices: [Text], draw: u8) -> Text { choices[Int(draw) % choices.size] }

fn draw_punctuation(draws: [u8]) -> Text { draws.map(it => pick(punctuation, it)).join("") }

test "a known word is found whatever punctuation is around it" (
  opening: List<u8>,
  word: u8,
  closing: List<u8>,
) {
  (before, after) = (draw_punctuation(opening), draw_punctuation(closing))
  english = pick(dictionary.keys(), word)
  respelled = dictionary[english]
  expect respell(before + english + after) == before + respelled + after
  expect suggestions(before + english + after) == suggestions(english)
}
