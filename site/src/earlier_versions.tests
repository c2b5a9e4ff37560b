// The earlier words and the earlier tune that a song keeps.
import random
import test_tabs { BrowserTab, wait }
import ./changes { Change, make, open_two_tabs, tune_button, words_button }
import ./songs { Title, original }
import ./speaker { Speaker }
import ./steps {
  SilentSpeaker, fit_button, listen, open_own_song, open_page, open_with_songbook,
  open_with_twinkles_tune, record, stored_song, upcoming, words_field, write,
}
import ./tune { Tune }

with test_tabs, Speaker = SilentSpeaker {}

fn offered(tab: BrowserTab) -> List<Text> {
  [Text(words_button), Text(tune_button)].filter(it => tab.is_visible(it))
}

test "a tune that was recorded over can be brought back after a reload, and swapped again" {
  tab = open_own_song("guud night migh moon", "asdf")
  expect offered(tab) == []
  record(tab, "k")
  tab.click("Done")
  wait(11s)
  tab.reload()
  expect listen(tab) == "KKKK"
  expect offered(tab) == [tune_button]
  for tune in ["ASDF", "KKKK"] {
    tab.click(tune_button)
    expect listen(tab) == tune and tab.value(words_field) == "guud night migh moon"
  }
}

test "the words and the tune that Restore replaced come back one at a time" {
  tab = open_with_twinkles_tune("lah loo")
  record(tab, "jk")
  tab.click("Restore the original")
  tab.reload()
  expect offered(tab) == [words_button, tune_button]
  tab.click("Brahms")
  expect offered(tab) == []
  tab.click("Twinkle")
  tab.click(words_button)
  expect tab.value(words_field) == "lah loo" and listen(tab) == "AA~G~H~G"
  tab.click(tune_button)
  expect tab.value(words_field) == "lah loo" and listen(tab) == "JK"
}

test "bringing back earlier words keeps the ones that were typed since" {
  tab = open_with_twinkles_tune("lah loo")
  tab.click("Restore the original")
  expect offered(tab) == [words_button]
  write(tab, "star")
  for words in ["lah loo", "star"] {
    tab.click(words_button)
    expect tab.value(words_field) == words
  }
}

test "a songbook from before earlier versions were kept opens as it was" {
  text = `{"last_opened":"own","changed":{"own":{"words":"guud night migh moon","tune":[`
    + `{"notes":[{"pitch":0,"length":300}],"breath":100},`
    + `{"notes":[{"pitch":2,"length":300}],"breath":100},`
    + `{"notes":[{"pitch":4,"length":300}],"breath":100},`
    + `{"notes":[{"pitch":5,"length":300}],"breath":400}]}}}`
  tab = open_with_songbook(text)
  expect tab.value(words_field) == "guud night migh moon" and listen(tab) == "ASDF"
  expect offered(tab) == []
}

test "blank words aren't kept, and don't push out the words that are" {
  tab = open_with_twinkles_tune("lah loo")
  tab.click("Restore the original")
  write(tab, each("", " \n"))
  is_restored = each(false, true)
  if is_restored { tab.click("Restore the original") }
  tab.click(words_button)
  expect tab.value(words_field) == "lah loo" and tab.is_visible(words_button) == is_restored
}

test "words that come back start from the top, and neither button works during a recording" {
  (tab, _) = open_two_tabs()
  tab.click("Restore the original")
  tab.press("a")
  tab.click(words_button)
  expect upcoming(tab) == ["my"]
  tab.click("Record a tune")
  expect tab.is_disabled(words_button) and tab.is_disabled(tune_button)
}

test "a button stays under the finger for a second press, though the words change size" {
  tab = open_with_twinkles_tune("lah loo")
  tab.click("Restore the original")
  place = tab.bounding_box(words_button)
  tab.click(words_button)
  expect tab.bounding_box(words_button) == place
}

test "an Undo that's too late for the words leaves the earlier ones to be brought back" {
  (tab, _) = open_two_tabs()
  tab.click("Restore the original")
  write(tab, "star")
  tab.click("Undo")
  expect offered(tab) == [words_button]
  tab.click(words_button)
  expect tab.value(words_field) == "my moon"
}

test "words and a tune that the browser couldn't save can still be brought back" {
  tab = open_page()
  tab.set_storage_full(true)
  write(tab, "lah loo")
  record(tab, "jk")
  tab.click("Restore the original")
  tab.click(words_button)
  tab.click(tune_button)
  expect tab.value(words_field) == "lah loo" and listen(tab) == "JK"
}

// A song as README.md describes it, without any of the code that keeps its earlier versions.
data Model { words: Text, tune: Tune, kept_words: Text? = none, kept_tune: Tune? = none }

fn Model.replace(edit self, words: Text, tune: Tune) {
  if words != @words and not @words.is_blank() { @kept_words = @words }
  if tune != @tune and not @tune.is_empty() { @kept_tune = @tune }
  @words = words
  @tune = tune
}

fn Model.offered(self) -> List<Text> {
  var labels = List<Text>()
  if @kept_words is some(words) and words != @words { labels.push(words_button) }
  if @kept_tune is some(tune) and tune != @tune { labels.push(tune_button) }
  labels
}

// A change that's listed twice is drawn twice as often.
const drawn_changes: List<Change> = [
  :write("my star"),
  :write("my moon"),
  :write(" "),
  :respell,
  :restore,
  :restore,
  :record,
  :record,
  :record_line,
  :fit,
  :bring_back_words,
  :bring_back_words,
  :bring_back_tune,
  :bring_back_tune,
]

// Gives none for a reload.
fn draw_change(edit dice: random.Rng) -> Change? {
  drawn_changes.get(dice.below(drawn_changes.size + 1))
}

fn can_make(tab: BrowserTab, change: Change, model: Model) -> Bool {
  match change {
    :write(_) | :respell | :restore => true
    :record | :record_line => not model.words.is_blank()
    :fit => tab.is_visible(fit_button)
    :bring_back_words => model.offered().has(words_button)
    :bring_back_tune => model.offered().has(tune_button)
  }
}

// The model knows only what's kept, so it takes a new tune's notes from the page.
fn Model.follow(edit self, change: Change, title: Title, stored_tune: Tune) {
  match change {
    :write(words) => @words = words
    :respell => @words = @words.replace("my ", "migh ")
    :restore => @replace(original(title).words, original(title).tune)
    :record | :record_line | :fit => @replace(copy @words, stored_tune)
    :bring_back_words => if @kept_words is some(words) { @replace(copy words, copy @tune) }
    :bring_back_tune => if @kept_tune is some(tune) { @replace(copy @words, copy tune) }
  }
}

test "whatever is done in two tabs, each song offers just what was last replaced in it" {
  set_time_limit(120s)
  (first, second) = open_two_tabs()
  titles = [Title.twinkle, Title.brahms]
  start = stored_song(first, :twinkle)
  var models = List.filled(2, Model { words: start.words, tune: start.tune })
  var dice = random.new(u64(each(0..3)))
  for _ in 0..60 {
    (tab, at) = (if dice.below(2) == 0 { first } else { second }, dice.below(2))
    tab.click(titles[at].label)
    before = copy models[at]
    drawn = draw_change(edit dice)
    key = if dice.below(2) == 0 { "j" } else { "k" }
    match drawn {
      some(change) => if can_make(tab, change, models[at]) {
        make(tab, change, key)
        models[at].follow(change, titles[at], stored_song(tab, titles[at]).tune)
      }
      none => {
        // A reload opens the song that was last picked, which may have been in the other tab.
        tab.reload()
        tab.click(titles[at].label)
      }
    }

    // A change that's undone is as though it had never been made. Any other is past undoing.
    if tab.is_visible("Undo") and dice.below(3) == 0 {
      tab.click("Undo")
      models[at] = before
    }

    if tab.is_visible("Undo") { wait(11s) }
    expect offered(tab) == models[at].offered()
    for i, model in models {
      stored = stored_song(tab, titles[i])
      expect stored.words == model.words and stored.tune == model.tune
    }
  }
}
