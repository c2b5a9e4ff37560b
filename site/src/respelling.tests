import ./songs { Title, original }

test "whole words are respelled, and keep their capitals and punctuation" {
  expect respell("“Don’t cry,\nmy baby-love.”") == "“Dohnt krigh,\nmigh baybee-luv.”"
  expect respell("theme mé a2") == "theme mé a2"
}

test "a single quote at the end of a word is no part of it" {
  expect respell("'my love' ‘don’t cry’") == "'migh luv' ‘dohnt krigh’"
  expect suggestions("'love' ‘don’t’") == [("love", "luv"), ("don’t", "dohnt")]
}

test "each word is suggested once" {
  expect suggestions("The moon, the sky") == [("the", "dhu"), ("sky", "skigh")]
}

test "every respelling is on the chart, and needs no respelling itself" {
  for _, respelled in dictionary {
    expect read_spellings(respelled).all(it => it.sound() is not none)
    expect respell(respelled) == respelled
  }
}

test "the songs that come with the page need no respelling" {
  expect suggestions(original(each(Title.all)).words).is_empty()
}

test "nothing changes unless something was suggested" (text: Text) {
  expect (respell(text) == text) == suggestions(text).is_empty()
}

const punctuation: List<Text> = [
  "'", "’", "‘", "\"", "“", "”", "(", ")", "-", "–", "—", " ", "\n", "\r", "\t", "\u{a0}",
  ",", ".", ";", ":", "!", "?", "…",
]

fn pick(choices: [Text], draw: u8) -> Text { choices[Int(draw) % choices.size] }

fn draw_punctuation(draws: [u8]) -> Text { draws.map(it => pick(punctuation, it)).join("") }

test "a known word is found whatever punctuation is around it" (
  opening: List<u8>,
  word: u8,
  closing: List<u8>,
) {
  (before, after) = (draw_punctuation(opening), draw_punctuation(closing))
  english = pick(dictionary.keys(), word)
  respelled = dictionary[english]
  expect respell(before + english + after) == before + respelled + after
  expect suggestions(before + english + after) == suggestions(english)
}
