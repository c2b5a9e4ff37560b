import random
import test_tabs { BrowserTab, css, wait }
import ./speaker { Speaker }
import ./steps {
  SilentSpeaker, click_syllable, fit_button, hollow_starred, listen, open_own_song, open_page,
  open_with_songbook, open_with_twinkles_tune, play_keys, record, starred, stored_song,
  stored_songbook, upcoming, words_field, write, write_own_words,
}
import ./tune { Tune }

with test_tabs, Speaker = SilentSpeaker {}

test "each song keeps its own words, even after a reload" {
  tab = open_with_twinkles_tune("lah lah")
  tab.click("My own")
  expect tab.value(words_field) == ""
  write(tab, "guud night")
  tab.reload()
  expect tab.value(words_field) == "guud night"
  tab.click("Twinkle")
  expect tab.value(words_field) == "lah lah"
}

test "two tabs can write different songs at once" {
  (first, second) = (open_page(), open_page())
  second.click("My own")
  write(first, "lah")
  write(second, "loo")
  expect first.value(words_field) == "lah"
  first.click("My own")
  expect first.value(words_field) == "loo"
}

test "a song can be restored, and that can be undone" {
  tab = open_page()
  expect not tab.is_visible("Restore the original")
  write(tab, "lah lah")
  tab.click("Restore the original")
  expect upcoming(tab) == ["Twing"]
  tab.click("Brahms")
  tab.click("Undo")
  expect upcoming(tab) == ["Lu"]
  tab.click("Twinkle")
  expect tab.value(words_field) == "lah lah"
}

test "words can still be sung when the browser can't save them" {
  tab = open_page()
  tab.set_storage_full(true)
  write(tab, "lah loo")
  expect tab.texts(css(".syllable")) == ["lah", "loo"]
}

test "a star marks the keys for the next syllable" {
  tab = open_page()
  for key in ["A", "A", "G", "G", "H"] {
    expect starred(tab) == [key]
    tab.press("s")
  }

  tab.click("Brahms")
  click_syllable(tab, "dight,")
  expect starred(tab) == ["H"] and hollow_starred(tab) == ["G"]
}

test "the star moves on when the tune is hummed with no words" {
  tab = open_with_twinkles_tune("")
  play_keys(tab, "aa")
  expect starred(tab) == ["G"]
}

test "Undo doesn't erase a verse that was typed in another tab" {
  (first, second) = (open_page(), open_page())
  write(first, "my moon")
  first.click("Respell")
  expect first.is_visible("Undo")
  write(second, "migh moon, migh star")
  if first.is_visible("Undo") { first.click("Undo") }
  expect second.value(words_field) == "migh moon, migh star"
}

test "words that Restore replaced can be got back after typing in another song" {
  tab = open_with_twinkles_tune("lah lah")
  tab.click("Restore the original")
  write_own_words(tab, "loo")
  tab.click("Undo")
  tab.click("Twinkle")
  expect tab.value(words_field) == "lah lah"
}

test "Restore during a recording doesn't lose the parent's words" {
  tab = open_with_twinkles_tune("lah lah")
  tab.click("Record a tune")
  tab.key_down("j")
  if tab.is_enabled("Restore the original") { tab.click("Restore the original") }
  if tab.is_visible("Undo") { tab.click("Undo") }
  expect tab.value(words_field) == "lah lah"
}

// Each way to change a song.
type Change =
  | write(Text)
  | respell
  | restore
  | record
  | record_line
  | fit
  | bring_back_words
  | bring_back_tune

const undoable_changes: List<Change> = [:respell, :restore, :record, :record_line, :fit]
const typed_or_undoable_changes: List<Change> = [Change.write("my star")].list() + undoable_changes

// Both songs have words and a tune of the parent's own, so that any change has something to lose.
fn open_two_tabs(browser: Str = "laptop") -> (BrowserTab, BrowserTab) {
  (first, second) = (open_page(browser: browser), open_page(browser: browser))
  own = Song { words: "my moon", tune: [original(:rock_a_bye).tune[0][..3].list()] }
  changed = Map.of([Title.twinkle, Title.brahms], it => (Text(it.name), SavedSong(own)))
  first.store(:local, "songbook", json.encode(Saved { changed }))
  (first, second)
}

// A recording is of one note, on this key.
fn make(tab: BrowserTab, change: Change, key: Str) {
  match change {
    :write(words) => write(tab, words)
    :respell => if tab.is_visible("Respell") { tab.click("Respell") }
    :restore => if tab.is_visible("Restore the original") { tab.click("Restore the original") }
    :fit => if tab.is_visible(fit_button) { tab.click(fit_button) }
    :record | :record_line => {
      tab.click(if change == :record { "Record a tune" } else { "Record this line" })
      tab.key_down(key)
      tab.click("Done")
      tab.key_up(key)
    }
    :bring_back_words => tab.click(words_button)
    :bring_back_tune => tab.click(tune_button)
  }
}

// The newest toast is drawn first.
fn press_undo(tab: BrowserTab, is_oldest: Bool = true) {
  place = if is_oldest { "last" } else { "first" }
  tab.click(css(".toast:{place}-of-type button", showing: "Undo"))
}

test "Undo puts back what its change replaced, unless that would erase later work" {
  (tab, other_tab) = open_two_tabs()
  before = stored_song(tab, :twinkle)
  make(tab, each(undoable_changes), "j")
  first = stored_song(tab, :twinkle)

  // A second change follows, of any kind, in either tab and to either song.
  (change, which) = (each(typed_or_undoable_changes), each(Title.twinkle, Title.brahms))
  later_tab = if each(true, false) { tab } else { other_tab }
  later_tab.click(which.label)
  unchanged = stored_song(tab, which)
  make(later_tab, change, "k")
  (second, brahms) = (stored_song(tab, :twinkle), stored_song(tab, :brahms))

  has_later_undo =
    later_tab == tab and undoable_changes.has(change) and stored_song(tab, which) != unchanged
  if tab.count(css(".toast")) > Int(has_later_undo) { press_undo(tab) }

  last = stored_song(tab, :twinkle)
  expect last.words == if second.words == first.words { before.words } else { second.words }
  expect last.tune == if second.tune == first.tune { before.tune } else { second.tune }
  expect stored_song(tab, :brahms) == brahms
}

test "a button that's pressed during a recording can be undone, and so can the recording" {
  (tab, _) = open_two_tabs()
  before = stored_song(tab, :twinkle)
  tab.click("Record a tune")
  tab.key_down("j")
  button = each("Respell", "Restore the original", "Brahms", "Done")
  if tab.is_enabled(button) { tab.click(button) }
  if tab.is_visible("Done") { tab.click("Done") }

  is_oldest_first = each(true, false)
  while tab.count(css(".toast")) > 0 { press_undo(tab, is_oldest: is_oldest_first) }

  expect stored_song(tab, :twinkle) == before
}

test "a tab that's left alone saves nothing, whatever it was in the middle of" {
  (tab, left_alone) = open_two_tabs()
  match each("Record a tune", "Listen", "Hand it down", "Respell") {
    "Record a tune" => {
      left_alone.click("Record a tune")
      left_alone.key_down("j")
    }
    button => left_alone.click(button)
  }

  // The same change is made to the same songbook in a browser where nothing else is going on.
  (quiet, _) = open_two_tabs(browser: "phone")
  quiet.store(:local, "songbook", stored_songbook(tab))
  change = each(typed_or_undoable_changes)
  make(tab, change, "k")
  make(quiet, change, "k")
  expect stored_song(tab, :twinkle) == stored_song(quiet, :twinkle)
}

const words_button = "Bring back earlier words"
const tune_button = "Bring back earlier tune"

fn offered(tab: BrowserTab) -> List<Text> {
  [Text(words_button), Text(tune_button)].filter(it => tab.is_visible(it))
}

test "a tune that was recorded over can be brought back after a reload, and swapped again" {
  tab = open_own_song("guud night migh moon", "asdf")
  expect offered(tab) == []
  record(tab, "k")
  tab.click("Done")
  wait(11s)
  tab.reload()
  expect listen(tab) == "KKKK"
  expect offered(tab) == [tune_button]
  for tune in ["ASDF", "KKKK"] {
    tab.click(tune_button)
    expect listen(tab) == tune and tab.value(words_field) == "guud night migh moon"
  }
}

test "the words and the tune that Restore replaced come back one at a time" {
  tab = open_with_twinkles_tune("lah loo")
  record(tab, "jk")
  tab.click("Restore the original")
  tab.reload()
  expect offered(tab) == [words_button, tune_button]
  tab.click("Brahms")
  expect offered(tab) == []
  tab.click("Twinkle")
  tab.click(words_button)
  expect tab.value(words_field) == "lah loo" and listen(tab) == "AA~G~H~G"
  tab.click(tune_button)
  expect tab.value(words_field) == "lah loo" and listen(tab) == "JK"
}

test "bringing back earlier words keeps the ones that were typed since" {
  tab = open_with_twinkles_tune("lah loo")
  tab.click("Restore the original")
  expect offered(tab) == [words_button]
  write(tab, "star")
  for words in ["lah loo", "star"] {
    tab.click(words_button)
    expect tab.value(words_field) == words
  }
}

test "a songbook from before earlier versions were kept opens as it was" {
  text = `{"last_opened":"own","changed":{"own":{"words":"guud night migh moon","tune":[`
    + `{"notes":[{"pitch":0,"length":300}],"breath":100},`
    + `{"notes":[{"pitch":2,"length":300}],"breath":100},`
    + `{"notes":[{"pitch":4,"length":300}],"breath":100},`
    + `{"notes":[{"pitch":5,"length":300}],"breath":400}]}}}`
  tab = open_with_songbook(text)
  expect tab.value(words_field) == "guud night migh moon" and listen(tab) == "ASDF"
  expect offered(tab) == []
}

test "blank words aren't kept, and don't push out the words that are" {
  tab = open_with_twinkles_tune("lah loo")
  tab.click("Restore the original")
  write(tab, each("", " \n"))
  is_restored = each(false, true)
  if is_restored { tab.click("Restore the original") }
  tab.click(words_button)
  expect tab.value(words_field) == "lah loo" and tab.is_visible(words_button) == is_restored
}

test "words that come back start from the top, and neither button works during a recording" {
  (tab, _) = open_two_tabs()
  tab.click("Restore the original")
  tab.press("a")
  tab.click(words_button)
  expect upcoming(tab) == ["my"]
  tab.click("Record a tune")
  expect tab.is_disabled(words_button) and tab.is_disabled(tune_button)
}

test "a button stays under the finger for a second press, though the words change size" {
  tab = open_with_twinkles_tune("lah loo")
  tab.click("Restore the original")
  place = tab.bounding_box(words_button)
  tab.click(words_button)
  expect tab.bounding_box(words_button) == place
}

test "an Undo that's too late for the words leaves the earlier ones to be brought back" {
  (tab, _) = open_two_tabs()
  tab.click("Restore the original")
  write(tab, "star")
  tab.click("Undo")
  expect offered(tab) == [words_button]
  tab.click(words_button)
  expect tab.value(words_field) == "my moon"
}

test "words and a tune that the browser couldn't save can still be brought back" {
  tab = open_page()
  tab.set_storage_full(true)
  write(tab, "lah loo")
  record(tab, "jk")
  tab.click("Restore the original")
  tab.click(words_button)
  tab.click(tune_button)
  expect tab.value(words_field) == "lah loo" and listen(tab) == "JK"
}

// A song as README.md describes it, without any of the code that keeps its earlier versions.
data Model { words: Text, tune: Tune, kept_words: Text? = none, kept_tune: Tune? = none }

fn Model.replace(edit self, words: Text, tune: Tune) {
  if words != @words and not @words.is_blank() { @kept_words = @words }
  if tune != @tune and not @tune.is_empty() { @kept_tune = @tune }
  @words = words
  @tune = tune
}

fn Model.offered(self) -> List<Text> {
  var labels = List<Text>()
  if @kept_words is some(words) and words != @words { labels.push(words_button) }
  if @kept_tune is some(tune) and tune != @tune { labels.push(tune_button) }
  labels
}

// A change that's listed twice is drawn twice as often.
const drawn_changes: List<Change> = [
  :write("my star"),
  :write("my moon"),
  :write(" "),
  :respell,
  :restore,
  :restore,
  :record,
  :record,
  :record_line,
  :fit,
  :bring_back_words,
  :bring_back_words,
  :bring_back_tune,
  :bring_back_tune,
]

// Gives none for a reload.
fn draw_change(edit dice: random.Rng) -> Change? {
  drawn_changes.get(dice.below(drawn_changes.size + 1))
}

fn can_make(tab: BrowserTab, change: Change, model: Model) -> Bool {
  match change {
    :write(_) | :respell | :restore => true
    :record | :record_line => not model.words.is_blank()
    :fit => tab.is_visible(fit_button)
    :bring_back_words => model.offered().has(words_button)
    :bring_back_tune => model.offered().has(tune_button)
  }
}

// The model knows only what's kept, so it takes a new tune's notes from the page.
fn Model.follow(edit self, change: Change, title: Title, stored_tune: Tune) {
  match change {
    :write(words) => @words = words
    :respell => @words = @words.replace("my ", "migh ")
    :restore => @replace(original(title).words, original(title).tune)
    :record | :record_line | :fit => @replace(copy @words, stored_tune)
    :bring_back_words => if @kept_words is some(words) { @replace(copy words, copy @tune) }
    :bring_back_tune => if @kept_tune is some(tune) { @replace(copy @words, copy tune) }
  }
}

test "whatever is done in two tabs, each song offers just what was last replaced in it" {
  set_time_limit(120s)
  (first, second) = open_two_tabs()
  titles = [Title.twinkle, Title.brahms]
  start = stored_song(first, :twinkle)
  var models = List.filled(2, Model { words: start.words, tune: start.tune })
  var dice = random.new(u64(each(0..3)))
  for _ in 0..60 {
    (tab, at) = (if dice.below(2) == 0 { first } else { second }, dice.below(2))
    tab.click(titles[at].label)
    before = copy models[at]
    drawn = draw_change(edit dice)
    key = if dice.below(2) == 0 { "j" } else { "k" }
    match drawn {
      some(change) => if can_make(tab, change, models[at]) {
        make(tab, change, key)
        models[at].follow(change, titles[at], stored_song(tab, titles[at]).tune)
      }
      none => {
        // A reload opens the song that was last picked, which may have been in the other tab.
        tab.reload()
        tab.click(titles[at].label)
      }
    }

    // A change that's undone is as though it had never been made. Any other is past undoing.
    if tab.is_visible("Undo") and dice.below(3) == 0 {
      tab.click("Undo")
      models[at] = before
    }

    if tab.is_visible("Undo") { wait(11s) }
    expect offered(tab) == models[at].offered()
    for i, model in models {
      stored = stored_song(tab, titles[i])
      expect stored.words == model.words and stored.tune == model.tune
    }
  }
}

test "a tab that missed a recording doesn't lose either tune by typing" {
  tab = open_own_song("guud night migh moon", "asdf")
  missed = stored_songbook(tab)
  record(tab, "k")
  tab.click("Done")
  newest = stored_songbook(tab)

  // A frozen tab isn't told what the others save.
  tab.store(:local, "songbook", missed)
  tab.store(:local, "songbook", newest, is_heard: false)
  write(tab, "lah loo")
  expect listen(tab) == "KK"
  tab.click(tune_button)
  expect listen(tab) == "AS~D~F"
}

test "the dial and the voice outlast a change of song, but only the song outlasts a reload" {
  tab = open_page()
  chosen = css(".voices [aria-pressed=true], .dial h2, [role=tab][aria-selected=true]")
  tab.press_in("Generation", "right")
  tab.click("Deep")
  tab.click("Brahms")
  expect tab.texts(chosen) == ["Deep", "Your child", "Brahms"]
  tab.reload()
  expect tab.texts(chosen) == ["Warm", "You", "Brahms"] and upcoming(tab) == ["Lu"]
}
