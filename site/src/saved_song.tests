import test_tabs { BrowserTab }
import ./speaker { Speaker }
import ./steps {
  SilentSpeaker, listen_by_line, marks, open_with_songbook, stored_songbook, twinkle_with, write,
}
import ./tune { read_tune }

// A song as the page saved it before tunes had lines.
data OldSong is Json {
  words: Text,
  tune: List<Phrase>,
  earlier_words: Text = "",
  earlier_tune: List<Phrase> = [],
}

fn upgraded(saved: OldSong) -> Song { json.decode<SavedSong>(json.encode(saved)).song() }

fn open_old_songbook(title: Title) -> BrowserTab {
  twinkle = original(:twinkle)
  (line, rest) = twinkle.words.cut('\n')
  rohzee = OldSong {
    words: "{line.replace("star", "Rohzee")}\n{rest else panic("it has six lines")}",
    tune: all_phrases(twinkle.tune),
  }

  own = OldSong { words: "guud night\nmigh moon", tune: read_tune("g a b", 500) }
  book = json.fill(`{"last_opened": ?, "changed": {"own": ?, "twinkle": ?}}`, title, own, rohzee)
  open_with_songbook(book)
}

test "an old tune is fitted note for note, just once" with test_tabs, Speaker = SilentSpeaker {} {
  tab = open_old_songbook(:own)
  expect listen_by_line(tab) == "G H / J G" and not tab.is_visible("Bring back earlier tune")
  expect marks(tab) == []
  write(tab, "guud nightee\nmigh moon")
  expect listen_by_line(tab) == "G H H / J G"
  tab.reload()
  expect listen_by_line(tab) == "G H H / J G" and not tab.is_visible("Bring back earlier tune")
}

test "an included tune gets its own lines" with test_tabs, Speaker = SilentSpeaker {} {
  tab = open_old_songbook(:twinkle)
  expect listen_by_line(tab) == twinkle_with(0, "A A G G H H G G")
  expect marks(tab) == ["8 syllables, tune has 7"]
}

test "an old earlier tune gets lines in the same way, and stays the earlier one" {
  (included, own) = (original(each(Title.twinkle, Title.brahms)).tune, read_tune("g a b", 500))
  fitted: Tune = [read_tune("g", 500), read_tune("a b", 500)]
  saved = OldSong { words: "lah\nloo loo", tune: own, earlier_words: "moon" }
  song = Song { words: "lah\nloo loo", tune: fitted, earlier_words: "moon" }
  expect upgraded(saved) == song
  expect upgraded(OldSong { ..saved, earlier_tune: all_phrases(included) })
    == Song { ..song, earlier_tune: included }
  expect upgraded(OldSong { ..saved, tune: all_phrases(included), earlier_tune: own })
    == Song { ..song, tune: included, earlier_tune: fitted }
}

test "an old tune whose words are blank is one line" {
  phrases = read_tune("g a b", 500)
  expect upgraded(OldSong { words: each("", " \n"), tune: phrases }).tune == [phrases]
}

test "a phrase with no notes doesn't stop a song from opening" {
  phrases = read_tune("g", 500)
  saved = OldSong { words: "lah", tune: phrases + [Phrase { notes: [], breath: 0 }] }
  expect upgraded(saved).tune == [phrases]
}

test "a song reads back as it was saved, and the old page can read it too" (song: Song) {
  text = json.encode(SavedSong(song))
  expect json.decode<SavedSong>(text).song() == song
  expect json.decode<OldSong>(text).tune == all_phrases(song.tune)
}

test "a tune that gave a symbol a note keeps it" with test_tabs, Speaker = SilentSpeaker {} {
  own = SavedSong(Song {
    words: "guud / night\nmoon",
    tune: cut_into_lines(read_tune("c d e f", 500), [3, 1]),
  })

  book = json.fill(`{"last_opened": "own", "changed": {"own": ?}}`, own)
  tab = open_with_songbook(book)
  expect listen_by_line(tab) == "A S~D / F" and marks(tab) == ["2 syllables, tune has 3"]
  expect stored_songbook(tab) == book
}
