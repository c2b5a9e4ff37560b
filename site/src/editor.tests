import test_tabs { css }
import ./speaker { Speaker }
import ./steps { SilentSpeaker, open_page, words_field, write }

with test_tabs, Speaker = SilentSpeaker {}

test "typed words are shown as syllables, and counted" {
  tab = open_page()
  write(tab, "Sleep, baybee,\nsleep")
  expect tab.texts(css(".syllable")) == ["Sleep,", "bay", "bee,", "sleep"]
  expect tab.texts(css(".verdict")) == ["4 syllables, all on the chart."]
  expect tab.count(css("#lyric br")) == 1
}

test "the lyric's lines and spaces fall between the words, just where they were typed" {
  tab = open_page()
  for before in ["", " ", "\n", "\t", "\n \n", "…\n", "(\n "] {
    for between in ["-", ",", " ", "\t", "\u{a0}", "\n", ",\n\n", "”\n"] {
      write(tab, "{before}baybee{between}moon")
      starts_line = tab.texts(css("br + .syllable"))
      expect starts_line == if between.has('\n') { ["moon"] } else { [] }
      ends_word = tab.texts(css(".ends-word"))
      expect ends_word
        == if between is " " | "\t" | "\u{a0}" { tab.texts(css(".syllable"))[1..2] } else { [] }
    }
  }
}

test "unknown spellings are marked where they stand, and explained once each" {
  tab = open_page()
  write(tab, "Cozy cat é")
  expect tab.texts(css(".unknown")) == ["C", "y", "c", "é"]
  expect tab.texts(css(".flags li")) == [
    "c isn't on the chart. Try k or s.",
    "y needs a vowel after it. Try ee or igh.",
    "é isn't on the chart, so it won't be sung.",
  ]

  write(tab, "Kohzee kat")
  expect tab.count(css(".unknown, .flags li")) == 0
}

test "a flag takes up room in the lyric, even on a character that's drawn as nothing" {
  tab = open_page()

  // A zero-width space, a soft hyphen, a word joiner, an accent and a mark of direction.
  write(tab, "moo\u{200b}n bay\u{ad}bee su\u{2060}n bebe\u{301} star\u{200e}")
  expect tab.bounding_boxes(css(".unknown")).count(it => it.width >= 4.0) == 5
}

test "an empty lyric says what will happen" {
  tab = open_page()
  write(tab, each("", " \n"))
  expect tab.is_visible("There are no words yet, so the moon will hum.")
}

test "English words are respelled only when the parent asks" {
  tab = open_page()
  write(tab, "I love you, my moon")
  expect tab.texts(css(".suggestion p"))
    == ["Sounds better as: i → igh, love → luv, you → yoo, and 1 more"]
  expect tab.value(words_field) == "I love you, my moon"
  tab.click("Respell")
  expect tab.value(words_field) == "Igh luv yoo, migh moon" and not tab.is_visible("Respell")
  tab.click("Undo")
  expect tab.value(words_field) == "I love you, my moon"
}

test "a songbook's hyphenated words are suggested and respelled whole" {
  tab = open_page()
  write(tab, "Hush, lit-tle ba-by, mom-my loves you")
  expect tab.texts(css(".suggestion p"))
    == ["Sounds better as: lit-tle → litul, ba-by → baybee, mom-my → momee, and 2 more"]
  tab.click("Respell")
  expect tab.value(words_field) == "Hush, litul baybee, momee luvz yoo"
  expect tab.texts(css(".verdict")) == ["9 syllables, all on the chart."]
  expect not tab.is_visible("Respell")
}

test "nothing is suggested for hyphenated words that are spelled by the chart" {
  tab = open_page()
  write(tab, "dhu be-ter a-pul")
  expect tab.count(css(".suggestion")) == 0 and not tab.is_visible("Respell")
}

test "a hyphenated name is left alone, and Undo brings back the hyphens" {
  tab = open_page()
  write(tab, "I-o-na, my ba-by")
  tab.click("Respell")
  expect tab.value(words_field) == "I-o-na, migh baybee"
  tab.click("Undo")
  expect tab.value(words_field) == "I-o-na, my ba-by"
}

test "Undo isn't left to erase what's typed after a respelling" {
  tab = open_page()
  write(tab, "my")
  tab.click("Respell")
  expect tab.is_visible("Undo")
  write(tab, "migh moon")
  expect not tab.is_visible("Undo")
}

test "an invisible character is listed by its number" {
  tab = open_page()
  write(tab, "")
  tab.paste(words_field, "bay\u{ad}bee sleep\u{200b}")
  expect tab.texts(css(".flags li")) == [
    "An invisible character (U+00AD) isn't on the chart, so it won't be sung.",
    "An invisible character (U+200B) isn't on the chart, so it won't be sung.",
  ]

  expect tab.count(css(".flags b")) == 0
  write(tab, "c")
  expect tab.texts(css(".flags li")) == ["c isn't on the chart. Try k or s."]
  expect tab.texts(css(".flags b")) == ["c"]
}

test "a soft hyphen's flag stays on the line with its letters" {
  tab = open_page()
  write(tab, "bay\u{ad}bee sleep\u{200b}")
  heights = tab.bounding_boxes(css(".syllable")).map(it => it.height)
  expect heights == [heights[1]; 3]
}

// Hyphens and joiners, marks of direction, selectors, fillers, a tag, spaces, breaks and controls.
const invisible_numbers =
  "00AD 034F 200B 200C 200D 2060 FEFF 061C 200E 202E 2067 FE00 FE0F E0100 180E 3164 E0067 "
    + "2002 2009 202F 3000 2028 2029 0085 0001 000B 000C 007F"

fn numbered(number: Str) -> Char {
  Char.of(u32(number.parse_digits(16) else panic("it's in hex"))) else panic("it's a character")
}

test "every kind of invisible character is listed by its number, and no visible one is" {
  tab = open_page()
  for number in invisible_numbers.words() {
    write(tab, "{numbered(number)}moo{numbered(number)}n")
    expect tab.texts(css(".flags li"))
      == ["An invisible character (U+{number}) isn't on the chart, so it won't be sung."]
  }

  for character in "7*é♪月🌙\u{301}".chars {
    write(tab, "moo{character}n")
    expect tab.texts(css(".flags li")) == ["{character} isn't on the chart, so it won't be sung."]
  }
}

test "an invisible character's flag shows on its tile's one line, wherever it stands" {
  set_time_limit(120s)
  tab = open_page()
  tab.resize(each(340, 1280), 800)
  if each(false, true) { tab.press_in("Generation", "end") }
  for number in invisible_numbers.words() {
    flag = numbered(number)
    write(tab, "")
    tab.paste(words_field, "{flag}moon bay{flag}bee su{flag}n sleep{flag}, star{flag}{flag} lah")
    heights = tab.bounding_boxes(css(".syllable")).map(it => it.height)
    expect (number, heights.filter(it => it != heights[6])) == (number, [])
    patches = tab.bounding_boxes(css(".unknown"))
    expect (number, patches.count(it => it.width >= 4.0 and it.height >= 16.0)) == (number, 6)
  }
}
