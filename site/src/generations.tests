import ./spelling { read_spellings }
import ./syllables { split_syllables }

fn handed_down(text: Str, generation: Generation) -> Text {
  read_spellings(text).map(it => inherited_letters(it, generation)).join("")
}

test "a line drifts a little at a time, and keeps its capitals and flags" {
  expect handed_down("Twing-kul, star x", 0) == "Twing-kul, star x"
  expect handed_down("Twing-kul, star x", 1) == "Twing-kol, star x"
  expect handed_down("Twing-kul, star x", 2) == "Dwing-kol, sdar x"
  expect handed_down("Twing-kul, star x", 12) == "Dveng-chor, shdor x"
}

test "each generation changes just two sounds" {
  generation: Generation = each(1..=last_generation)
  expect Sound.all.count(it => inherit(it, generation) != inherit(it, generation - 1)) == 2
}

test "the opening, the vowel and the closing all change" {
  sleep = split_syllables("sleep")[0]
  expect inherited_parts(sleep, 8) == Parts { opening: [:sh, :l], held: :ay, closing: [:f] }
}

expect descendant(2) == "Your grandchild"
expect descendant(4) == "Your great-great-grandchild"
expect descendant(5) == "Your 3× great-grandchild"
