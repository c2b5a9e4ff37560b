// Recordings whose steps are drawn at random, and compared with a model.
import random
import test_tabs { BrowserTab, css }
import ./speaker { Speaker }
import ./steps {
  SilentSpeaker, carried, click_syllable, listen, listen_by_line, open_own_song, open_page,
  words_field, write,
}

with test_tabs, Speaker = SilentSpeaker {}

// A recording of four syllables, as README.md describes it.
data Model {
  is_middle_line: Bool = false,  // If so, there's a line of one syllable on each side of them.
  phrases: List<Text> = [],
  place: Int = 0,
  down: List<Text> = [],
  is_held_note_recorded: Bool = false,
  is_over: Bool = false,
}

// The key goes down if it's up, and up if it's down.
fn Model.play(edit self, key: Str) {
  if @down.is_empty() {
    @phrases.truncate(@place)
    @phrases.push(key)
    @place += 1
    @is_held_note_recorded = true
  }

  if @down.has(key) { @down.retain(it => it != key) } else { @down.push(key) }
  if not @is_held_note_recorded { return }
  if @down.last() is some(newest) {
    @phrases[@phrases.size - 1] = carried(@phrases[@phrases.size - 1], newest)
  } else {
    @is_over = @phrases.size == 4
  }
}

fn Model.go_back_to(edit self, place: Int) {
  @phrases.truncate(place)
  @place = place
  @is_held_note_recorded = false
}

// The syllables that weren't played share the final pitch.
fn Model.sung(self) -> List<Text> {
  last = @phrases[@phrases.size - 1]
  @phrases + List.filled(4 - @phrases.size, Text(last[last.size - 1..]))
}

type Step =
  | back_one
  | start_over
  | click_syllable(at: Int)
  | click_line_before
  | click_line_after
  | reword_in_other_tab
  | press_or_release_h
  | release_oldest_or_press_g

// A step is drawn as often as it's listed. Most are notes, so that some recordings reach their end.
fn steps_to_draw(is_middle_line: Bool) -> List<Step> {
  var listed: List<Step> = [:back_one, :back_one, :start_over]
  for at in 0..4 { listed.push(:click_syllable(at)) }

  listed.push(:reword_in_other_tab)
  listed.grow_by(5, :press_or_release_h)
  listed.grow_by(15, :release_oldest_or_press_g)
  if is_middle_line { listed.extend([:click_line_before, :click_line_after]) }
  listed
}

fn press_or_release(tab: BrowserTab, key: Str, edit model: Model) {
  if model.down.has(key) { tab.key_up(key.lower_ascii()) } else { tab.key_down(key.lower_ascii()) }
  model.play(key)
}

fn take_step(tab: BrowserTab, other_tab: BrowserTab, step: Step, edit model: Model) {
  match step {
    :back_one => {
      tab.press("backspace")
      model.go_back_to(max(model.place - 1, 0))
    }
    :start_over => {
      tab.press("escape")
      model.go_back_to(0)
    }
    :click_syllable(at) => {
      tab.click(css(".syllable:nth-of-type({at + 1 + Int(model.is_middle_line)})"))
      if at < model.place {
        model.go_back_to(at)
      } else {
        model.place = min(at, model.phrases.size)
      }
    }
    :click_line_before => {
      tab.click(css(".syllable:first-of-type"))
      model.go_back_to(0)
    }
    :click_line_after => {
      tab.click(css(".syllable:last-of-type"))
      model.place = min(3, model.phrases.size)
    }
    :reword_in_other_tab => {
      is_changed = other_tab.value(words_field).contains("lah lah lah lah")
      words = if is_changed { "loo loo loo loo" } else { "lah lah lah lah" }
      write(other_tab, if model.is_middle_line { "oh\n{words}\noh" } else { Text(words) })
      model.place = 0
      model.is_held_note_recorded = false
    }
    :press_or_release_h => press_or_release(tab, "H", edit model)
    :release_oldest_or_press_g => {
      key = Text(model.down.first() else "G")
      press_or_release(tab, key, edit model)
    }
  }
}

// Takes drawn steps in a recording that has begun, ends it, and lets go of the keys.
fn play_drawn_recording(
  tab: BrowserTab,
  other_tab: BrowserTab,
  edit dice: random.Rng,
  is_middle_line: Bool = false,
) -> Model {
  choices = steps_to_draw(is_middle_line)
  var model = Model { is_middle_line }
  for _ in 0..14 {
    if model.is_over { break }
    take_step(tab, other_tab, choices[dice.below(choices.size)], edit model)
  }

  if not model.is_over { tab.click("Done") }
  for key in model.down { tab.key_up(key.lower_ascii()) }

  model
}

test "however a recording is played, its tune is just the notes that weren't taken back" {
  set_time_limit(120s)
  (tab, other_tab) = (open_own_song("guud night migh moon", "asdf"), open_page())
  var dice = random.new(u64(each(0..3))), tune = "ASDF"
  for _ in 0..8 {
    tab.click("Record a tune")
    model = play_drawn_recording(tab, other_tab, edit dice)
    if not model.phrases.is_empty() { tune = model.sung().join("") }
    expect listen(tab) == tune
  }
}

test "however a line is recorded, it has just the notes that were kept, and no other line changes" {
  set_time_limit(120s)
  (tab, other_tab) = (open_own_song("oh\nguud night migh moon\noh", "kasdfl"), open_page())
  var dice = random.new(u64(each(0..3))), middle = "A S D F"
  for _ in 0..5 {
    tab.click(css(".syllable:nth-of-type({2 + dice.below(4)})"))
    tab.click("Record this line")
    model = play_drawn_recording(tab, other_tab, edit dice, is_middle_line: true)
    expect tab.count(css(".syllable.upcoming:nth-of-type(2)")) == 1
    if not model.phrases.is_empty() { middle = model.sung().join(" ") }
    expect listen_by_line(tab) == "K / {middle} / L"
  }
}
