// Steps that several files' page tests share.
import json
import test_tabs { BrowserTab, css, open_tab, wait }
import ./keyboard
import ./lines { line_sizes_of }
import ./singer { Cue }
import ./songbook { Saved }
import ./songs { Song, Title, original }
import ./sounds { spell }
import ./speaker { Speaker }
import ./tune { all_phrases }
import ./voice { Timbre }

pub const words_field = "Spell the words the way they sound"
pub const fit_button = "Fit note for note"
pub const line_button = "Record this line"
pub const face = css(".face")

pub data SilentSpeaker {}

pub SilentSpeaker is Speaker {
  fn turn_on(self) {}

  fn play(self, _cue: Cue, _timbre: Timbre) {}
}

// Opening the page.

// A wait has to run every frame of the mouth's animation, which few tests look at.
pub fn skip_frames(tab: BrowserTab) { tab.set_frame_rate(1) }

// For the tests that do watch the mouth.
pub fn draw_every_frame(tab: BrowserTab) { tab.set_frame_rate(60) }

// Tabs of the same browser share a songbook.
pub fn open_page(browser: Str = "laptop") -> BrowserTab {
  tab = open_tab("/", browser: browser)
  skip_frames(tab)
  tab
}

// Twinkle's words are replaced by these, and the letter keys are ready to play.
pub fn open_with_twinkles_tune(words: Str) -> BrowserTab {
  tab = open_page()
  write(tab, words)
  tab.press("escape")
  tab
}

pub fn open_twinkle_with_first_line(line: Str) -> BrowserTab {
  (_, rest) = original(:twinkle).words.cut('\n')
  open_with_twinkles_tune("{line}\n{rest else panic("it has six lines")}")
}

// Opens My own, once these letters have been recorded on these words and that can't be undone.
pub fn open_own_song(words: Str, letters: Str) -> BrowserTab {
  tab = open_page()
  write_own_words(tab, words)
  record(tab, letters)
  if tab.is_visible("Done") { tab.click("Done") }
  tab.click("Dismiss")
  tab
}

pub fn open_with_songbook(stored: Str) -> BrowserTab {
  tab = open_page()
  tab.store(:local, "songbook", stored)
  tab.reload()
  tab
}

// Typing and playing.

pub fn write(tab: BrowserTab, words: Str) { tab.type(words_field, words) }

pub fn write_own_words(tab: BrowserTab, words: Str) {
  tab.click("My own")
  write(tab, words)
}

pub fn click_syllable(tab: BrowserTab, syllable: Str) {
  tab.click(css(".syllable", text: syllable))
}

pub fn play_keys(tab: BrowserTab, letters: Str) {
  for letter in letters.chars { tab.press("{letter}") }
}

// Starts a recording, and plays these letters' keys.
pub fn record(tab: BrowserTab, letters: Str) {
  tab.click("Record a tune")
  play_keys(tab, letters)
}

// The same for the line that this syllable is on.
pub fn record_line(tab: BrowserTab, syllable: Str, letters: Str) {
  click_syllable(tab, syllable)
  tab.click(line_button)
  play_keys(tab, letters)
}

pub fn tap_moon(tab: BrowserTab, times: Int = 1) {
  for _ in 0..times { tab.click(face) }
}

// What's heard.

fn cues_after(count: Size) -> List<Cue> { Speaker.play.calls[count..].map(it => it.args.cue) }

pub fn cues_during(step: fn()) -> List<Cue> {
  earlier = Speaker.play.calls.size
  step()
  cues_after(earlier)
}

// "moo0~7n " is "moon", begun on key 0 and carried to key 7.
fn transcribe(cues: [Cue]) -> Text {
  cues
    .map(cue => match cue {
      :begin(opening, held, pitch) => "{spell(opening)}{held.spelling}{pitch}"
      :glide(pitch) => "~{pitch}"
      :finish(closing) => "{spell(closing)} "
    })
    .join("")
}

// All that the speaker has been sent.
pub fn heard() -> Text { transcribe(cues_after(0)) }

pub fn heard_during(step: fn()) -> Text { transcribe(cues_during(step)) }

// Presses Listen, and gives the keys of all the notes that it sings.
pub fn listen(tab: BrowserTab) -> Text { listen_by_syllable(tab).join("") }

// The same from the first syllable, written as "A S / D~F".
pub fn listen_by_line(tab: BrowserTab) -> Text {
  tab.click("Start over")
  var sung = listen_by_syllable(tab), lines = List<Text>()
  for size in line_sizes_of(tab.value(words_field)) {
    lines.push(sung[..size].join(" "))
    sung.remove_range(0, size)
  }

  expect sung == []
  lines.join(" / ")
}

pub const twinkle_lines: List<Text> = [
  "A A G G H H G", "F F D D S S A", "G G F F D D S",
  "G G F F D D S", "A A G G H H G", "F F D D S S A",
]

// What `listen_by_line` gives for Twinkle, if one line is sung differently.
pub fn twinkle_with(line: Size, keys: Str) -> Text {
  var lines = copy twinkle_lines
  lines[line] = keys
  lines.join(" / ")
}

pub fn listen_to_the_end(tab: BrowserTab) {
  tab.click("Listen")
  for _ in 0..60 {
    if not tab.is_visible("Listen") { wait(1s) }
  }

  expect tab.is_visible("Listen")
}

pub fn listen_by_syllable(tab: BrowserTab) -> List<Text> {
  var sung = List<Text>()
  for cue in cues_during(() => listen_to_the_end(tab)) {
    match cue {
      :begin(_, _, pitch) => sung.push(keyboard.keys[pitch].cap)
      :glide(pitch) => sung[sung.size - 1] = carried(sung[sung.size - 1], keyboard.keys[pitch].cap)
      :finish(_) => {}
    }
  }

  sung
}

// "G~H" is one vowel that's carried from G to H.
pub fn carried(notes: Str, key: Str) -> Text {
  if notes.ends_with(key) { notes } else { "{notes}~{key}" }
}

// What's stored.

pub fn stored_songbook(tab: BrowserTab) -> Text? { tab.stored(:local, "songbook") }

pub fn stored_song(tab: BrowserTab, title: Title) -> Song {
  text = stored_songbook(tab) else panic("the songbook is saved")
  json.decode<Saved>(text).changed[title.name].song()
}

// The keys of a song's tune itself. Listen would share its notes out among the syllables.
pub fn stored_keys(tab: BrowserTab, title: Title) -> Text {
  notes = all_phrases(stored_song(tab, title).tune).flat_map(it => it.notes)
  notes.map(it => keyboard.keys[it.pitch].cap).join("")
}

// What's drawn.

// The keys that have a ★.
pub fn starred(tab: BrowserTab) -> List<Text> { tab.texts(css(".key.due b")) }

// The keys that have a ☆.
pub fn hollow_starred(tab: BrowserTab) -> List<Text> { tab.texts(css(".key.carried b")) }

pub fn sounding(tab: BrowserTab) -> List<Text> { tab.texts(css(".syllable.sounding")) }

pub fn upcoming(tab: BrowserTab) -> List<Text> { tab.texts(css(".syllable.upcoming")) }

pub fn marks(tab: BrowserTab) -> List<Text> { tab.texts(css(".mismatch")) }

pub fn keys_down(tab: BrowserTab) -> List<Text> { tab.texts(css(".key.down b")) }

// The shapes that the mouth goes through in the next while. It needs `draw_every_frame`.
pub fn mouth_shapes(tab: BrowserTab, time: Duration = 600ms) -> List<Text> {
  var seen = List<Text>()
  for _ in 0..time.ms() / 20 {
    wait(20ms)
    shape = tab.attribute(css(".mouth"), "data-shape") else panic("the mouth has a shape")
    if seen.last() != shape { seen.push(shape) }
  }

  seen
}
