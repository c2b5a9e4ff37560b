import site
import widgets/shortcuts
import widgets/tabs
import widgets/toasts
import ./desk { Desk }
import ./lyric
import ./moon
import ./mouth
import ./notices { Notices }
import ./performance
import ./piano
import ./recorder
import ./recording { Recording }
import ./rewind
import ./singer { Cue, Singer }
import ./speaker { BrowserSpeaker, Speaker }
import ./stage { Stage }

const config = site.Config { base: "./" }

// These claims cover every handler, action and task, including any that's added later.

// The speaker is given only cues that the singer gave, and the mouth only those same cues.
claim before Speaker.play(cue, _) { is_from_singer(cue) }
claim before mouth.follow(cue) { is_from_singer(cue) }

// A person's key is released only when the browser says that it's up, or can no longer say.
claim never uses Singer.release except [piano.key_up, piano.pointer_up, moon.pointer_up]

claim before Singer.release_all(_, group) {
  group == :tune
    or performance.wait_for_blur returned _
    or (group == :keyboard and piano.hides_releases returned true)
}

// The lyric jumps only for Escape, Backspace, a click on a syllable, a recording or new words.
claim never uses Singer.move_to except [
  rewind.go_back,
  lyric.SyllableTile,
  recorder.start,
  recorder.finish,
  performance.start_new_words_from_the_top,
]

// Notes are taken back only by Escape, Backspace or a click on a syllable, and never by new words.
claim never uses Recording.take_back except [rewind.go_back, lyric.SyllableTile]

// `Window.focus` scrolls the page to its target, which would move a button from under a finger.
claim never uses Window.focus except [shortcuts.KeyCaps, tabs.Tabs, toasts.ToastList]

// The moon begins a syllable on the first note that the tune gives to the ★'s syllable.
claim before performance.press(finger, pitch) {
  finger is not :moon(_)
    or performance.singer.is_singing()
    or (performance.notes_for(performance.current) is some(notes) and pitch == notes.tones[0].pitch)
}

spec fn is_from_singer(cue: Cue) -> Bool {
  Singer.press returned cue
    or Singer.slide returned some(cue)
    or Singer.release returned some(cue)
    or Singer.release_all returned some(cue)
    or Singer.aside returned some(cue)
}

with Speaker = BrowserSpeaker {}

view Page() {
  fn key_down(event: KeyEvent) {
    if not rewind.handle_key(event) { piano.key_down(event) }
  }

  <main class="dark" on.keydown={key_down(event)} on.keyup={piano.key_up(event)}>
    <header>
      <h1>"Sing What I Type"</h1>
      <p>"Type a lullaby, play its melody, and the moon sings it."</p>
    </header>
    <section id="stage" aria-label="Sing" tabindex="-1"><Stage/></section>
    <section class="desk" aria-label="Write"><Desk/></section>
    <Notices/>
  </main>
}
