// Plays a song's tune by pressing the same keys that a person would.
import ./arrangement { SyllableNotes }
import ./generations { last_generation }
import ./performance
import ./songbook

pub type Playing = once | through_generations

pub var playing: Playing? = none

pub action start(how: Playing) {
  restart if running

  performance.release_all(:tune)
  @playing = how

  // The person's syllable isn't over until they let go of it.
  await until not performance.singer.is_singing()
  match how {
    :once => await play_to_the_end()
    :through_generations => await play_through_generations()
  }

  @playing = none
}

pub fn stop() {
  if @playing is none { return }
  start.stop()
  @playing = none
  performance.release_all(:tune)
}

fn play_to_the_end() {
  for at in performance.upcoming..performance.lyric.size {
    await play(performance.notes_for(at) else return)
  }
}

// Each generation sings one line, and hands the song to the next.
fn play_through_generations() {
  first = if performance.generation == last_generation { 0 } else { performance.generation }
  for generation in first..=last_generation {
    performance.set_generation(generation)
    await play_line()
  }
}

fn play_line() {
  for at in performance.upcoming..songbook.syllables.size {
    await play(performance.notes_for(at) else return)
    if songbook.syllables.get(at) is some(syllable) and syllable.ends_line() { return }
  }
}

// One finger presses each tone in turn, which carries the vowel through them all.
fn play(take notes: SyllableNotes) {
  for tone in notes.tones {
    performance.press(:tune, tone.pitch)
    await sleep(Duration.from_ms(tone.length))
  }

  performance.release_all(:tune)
  await sleep(Duration.from_ms(notes.breath))
}
