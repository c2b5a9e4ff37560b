// Steps that several files' page tests share.
import test_tabs { BrowserTab, becomes_true, css, open_tab, wait }
import ./keyboard
import ./singer { Cue }
import ./sounds { spell }
import ./speaker { Speaker }
import ./voice { Timbre }

pub data SilentSpeaker {}

pub SilentSpeaker is Speaker {
  fn turn_on(self) {}

  fn play(self, _cue: Cue, _timbre: Timbre) {}
}

// All that the speaker has been sent. "moo0~7n " is "moon", begun on key 0 and carried to key 7.
pub fn heard() -> Text {
  Speaker.play.calls
    .map(call => match call.args.cue {
      :begin(opening, held, pitch) => "{spell(opening)}{held.spelling}{pitch}"
      :glide(pitch) => "~{pitch}"
      :finish(closing) => "{spell(closing)} "
    })
    .join("")
}

pub const words_field = "Spell the words the way they sound"

pub fn write(tab: BrowserTab, words: Str) { tab.type(words_field, words) }

// Opens the page with these words, ready to play.
pub fn open_with(words: Str) -> BrowserTab {
  tab = open_tab("/")
  write(tab, words)
  tab.press("escape")
  tab
}

// Starts a recording, and plays these letters' keys.
pub fn record(tab: BrowserTab, letters: Str) {
  tab.click("Record a tune")
  for letter in letters.chars { tab.press("{letter}") }
}

// Opens My own, whose first tune has just been recorded, once that can't be undone.
pub fn open_my_song() -> BrowserTab {
  tab = open_tab("/")
  tab.set_frame_rate(2)
  tab.click("My own")
  write(tab, "guud night migh moon")
  record(tab, "asdf")
  tab.click("Dismiss")
  tab
}

// Presses Listen, and gives the keys of all the notes that it sings.
pub fn listen(tab: BrowserTab) -> Text {
  earlier = Speaker.play.calls.size
  tab.click("Listen")
  expect becomes_true(10s, () => tab.is_visible("Listen"))
  var sung = ""
  for call in Speaker.play.calls[earlier..] {
    match call.args.cue {
      :begin(_, _, pitch) => sung += keyboard.keys[pitch].cap
      :glide(pitch) => sung = carried(sung, keyboard.keys[pitch].cap)
      :finish(_) => {}
    }
  }

  sung
}

// "G~H" is one vowel that's carried from G to H.
pub fn carried(notes: Str, key: Str) -> Text {
  if notes.ends_with(key) { notes } else { "{notes}~{key}" }
}

pub fn sounding(tab: BrowserTab) -> List<Text> { tab.texts(css(".syllable.sounding")) }

pub fn upcoming(tab: BrowserTab) -> List<Text> { tab.texts(css(".syllable.upcoming")) }

pub fn keys_down(tab: BrowserTab) -> List<Text> { tab.texts(css(".key.down b")) }

// The shapes that the mouth goes through in the next while.
pub fn mouth_shapes(tab: BrowserTab, time: Duration = 600ms) -> List<Text> {
  var seen = List<Text>()
  for _ in 0..time.ms() / 20 {
    wait(20ms)
    shape = tab.attribute(css(".mouth"), "data-shape") else panic("the mouth has a shape")
    if seen.last() != shape { seen.push(shape) }
  }

  seen
}
