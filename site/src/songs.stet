// The traditional lullabies that the page comes with.
import json { Json }
import ./lines { line_sizes_of }
import ./tune { Phrase, Tune, cut_into_lines, read_tune }

pub table Title | label: Str {
  twinkle       | "Twinkle"
  rock_a_bye    | "Rock-a-bye"
  brahms        | "Brahms"
  own           | "My own"
}

pub Title is Json

// The earlier words and tune are the last that were replaced, and are empty until there are any.
pub data Song { words: Text, tune: Tune, earlier_words: Text = "", earlier_tune: Tune = [] }

pub fn original(title: Title) -> Song {
  match title {
    :twinkle => twinkle
    :rock_a_bye => rock_a_bye
    :brahms => brahms
    :own => Song { words: "", tune: [] }
  }
}

fn included(words: Str, phrases: [Phrase]) -> Song {
  Song { words, tune: cut_into_lines(phrases, line_sizes_of(words)) }
}

const twinkle = included(
  """
    Twingkul, twingkul, litul star,
    How igh wunder wut yoo ar.
    Up ubuv dhu werld soh high,
    Lighk u dighmund in dhu skigh.
    Twingkul, twingkul, litul star,
    How igh wunder wut yoo ar.
    """,
  read_tune(
    """
      c c g g a a g:2  f f e e d d c:2
      g g f f e e d:2  g g f f e e d:2
      c c g g a a g:2  f f e e d d c:3
      """,
    640,
  ),
)

const rock_a_bye = included(
  """
    Rok-u-bigh baybee, on dhu tree top,
    Wen dhu wind blohz, dhu kraydul wil rok.
    Wen dhu bow brayks, dhu kraydul wil fawl,
    And down wil kum baybee, kraydul and awl.
    """,
  read_tune(
    """
      e:1.4 g:0.6 E D:2 C  e:1.4 g:0.6 C b:3
      f:1.4 g:0.6 F E:2 D  D C a g:3
      e:1.4 g:0.6 E D:2 C  e g C b:2
      a g C F E:2 C  D a b C:3
      """,
    600,
  ),
)

const brahms = included(
  """
    Lulubigh, and guud night, widh rohziz bidight,
    Widh lileez bispred iz baybeez wee bed.
    Lay dhee down now and rest,
    May dhigh slumber bee blest.
    Lay dhee down now and rest,
    May dhigh slumber bee blest.
    """,
  read_tune(
    """
      e:0.5 e:0.5 g:1.5  e:0.5 e g:2  e:0.5~g:0.5 C b:1.5 a:0.5 a~g
      d:0.5~e:0.5 f d d:0.5~e:0.5 f:2  d:0.5~f:0.5 b:0.5~a:0.5 g b C:2
      c:0.5 c:0.5 C:2 a:0.5 f:0.5 g:2  e:0.5 c:0.5 f g a e:0.5~g:1.5
      c:0.5 c:0.5 C:2 a:0.5 f:0.5 g:2  e:0.5 c:0.5 f e d c:3
      """,
    820,
  ),
)
