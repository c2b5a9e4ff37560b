// The singer on the page: which keys are down, and how far the song has got.
import ./arrangement { SyllableNotes, sing_syllable }
import ./generations { Generation, inherited_parts, last_generation }
import ./mouth
import ./playback
import ./recorder
import ./singer { Cue, Finger, Group, Pitch, Singer }
import ./songbook
import ./sounds { Sound }
import ./speaker { Speaker }
import ./syllables { divide, hum }
import ./tune { melody_sizes }
import ./voice { Timbre }

const demonstration_pitch = 4

pub var generation: Generation = 0
pub var timbre = Timbre.warm
pub var singer = Singer()
pub var sounding: Size? = none  // The syllable that's being held.
pub live upcoming = @singer.next(@lyric.size)
pub live current = @sounding else @upcoming

// Between syllables, the ★ is for the one that's underlined.
tested claim @singer.is_singing() or @current == @upcoming

// With no words, each of the tune's phrases is hummed.
pub live lyric = if songbook.syllables.is_empty() {
  List.filled(songbook.song.tune.sum(it => it.size), hum)
} else {
  songbook.syllables.map(it => inherited_parts(it, @generation))
}

// With no words, the hummed lines are the tune's own.
pub live typed_or_hummed_line_sizes = if songbook.typed_line_sizes.is_empty() {
  melody_sizes(songbook.song.tune)
} else {
  songbook.typed_line_sizes
}

// Listen, Hand it down, the moon, Record this line and Save the sound all need this.
pub live can_use_tune = songbook.has_tune and not recorder.is_recording

// The notes that the tune gives to a syllable of the lyric.
pub fn notes_for(syllable: Size) -> SyllableNotes? {
  sing_syllable(songbook.song.tune, @typed_or_hummed_line_sizes, syllable)
}

pub fn set_generation(generation: Int) { @generation = generation.clamp(0, last_generation) }

pub fn set_timbre(timbre: Timbre) { @timbre = timbre }

pub fn press(finger: Finger, pitch: Pitch) {
  claim never uses Singer.move_to except [recorder.finish]

  demonstrate.stop()
  if finger is not :tune { playback.stop() }
  if not @singer.is_singing() { @sounding = @upcoming }
  perform(@singer.press(finger, pitch, @lyric))
}

// This is no new press, so a tune that's waiting goes on waiting.
pub fn slide(finger: Finger, pitch: Pitch) {
  if @singer.slide(finger, pitch) is some(cue) { perform(cue) }
}

pub fn release(finger: Finger) {
  claim never uses Singer.move_to except [recorder.finish]

  if @singer.release(finger) is some(cue) { perform(cue) }
}

pub fn release_all(group: Group) {
  if @singer.release_all(group) is some(cue) { perform(cue) }
}

pub fn move_to(place: Size) {
  playback.stop()
  @singer.move_to(recorder.nearest_place(place))
}

// During a recording, this erases the notes from that syllable on.
pub fn go_back_to(place: Size) {
  recorder.take_back(place)
  move_to(place)
}

// Sings one sound from the chart. A consonant is given an "ah" to lean on.
pub action demonstrate(sound: Sound) {
  restart if running

  playback.stop()
  parts = divide(
    if sound.is_vowel() { [sound] } else if sound == :ng { [:ah, sound] } else { [sound, :ah] }
  )
  perform(@singer.aside(:begin(parts.opening, parts.held, demonstration_pitch)) else return)
  await sleep(500ms)
  perform(@singer.aside(:finish(parts.closing)) else return)
}

fn perform(cue: Cue) {
  Speaker.play(cue, @timbre)
  mouth.follow(cue)
  syllable = @sounding else return
  if cue is :finish(_) { @sounding = none }
  recorder.hear(cue, syllable)
}

// The voice is loaded ahead of time, so that the first note isn't late.
task warm_up { Speaker.turn_on() }

task start_new_words_from_the_top {
  restart on songbook.title, songbook.words

  recorder.end_note()
  move_to(0)
  @sounding = none
}

// A key that's let go in another window is never reported.
task release_on_leaving {
  loop {
    await wait_for_blur()
    release_all(:person)
  }
}

fn wait_for_blur() { await Window.wait_for(["blur"]) }
