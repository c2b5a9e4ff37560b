import ./songs { Title, original }

test "whole words are respelled, and keep their capitals and punctuation" {
  expect respell("“Don’t cry,\nmy baby-love.”") == "“Dohnt krigh,\nmigh baybee-luv.”"
  expect respell("theme mé a2") == "theme mé a2"
}

test "a single quote at the end of a word is no part of it" {
  expect respell("'my love' ‘don’t cry’") == "'migh luv' ‘dohnt krigh’"
  expect suggestions("'love' ‘don’t’") == [("love", "luv"), ("don’t", "dohnt")]
}

test "each word is suggested once" {
  expect suggestions("The moon, the sky") == [("the", "dhu"), ("sky", "skigh")]
}

test "every respelling is on the chart, and needs no respelling itself" {
  for _, respelled in dictionary {
    expect read_spellings(respelled).all(it => it.sound() is not none)
    expect respell(respelled) == respelled
  }
}

test "the songs that come with the page need no respelling" {
  expect suggestions(original(each(Title.all)).words).is_empty()
}

test "nothing changes unless something was suggested" (text: Text) {
  expect (respell(text) == text) == suggestions(text).is_empty()
}
