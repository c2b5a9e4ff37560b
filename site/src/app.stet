import widgets/shortcuts
import widgets/toasts
import ./controls { Controls }
import ./desk { Desk }
import ./dial { Dial }
import ./lyric { Lyric }
import ./moon { Moon }
import ./performance
import ./piano { Piano }
import ./speaker { BrowserSpeaker, Speaker }

with Speaker = BrowserSpeaker {}

type Shortcut = start_over | step_back

const commands = [
  shortcuts.Command { id: Shortcut.start_over, label: "Start over", keys: "escape" },
  shortcuts.Command { id: Shortcut.step_back, label: "Back one", keys: "backspace" },
]

fn run(shortcut: Shortcut) {
  match shortcut {
    :start_over => performance.move_to(0)
    :step_back => performance.move_to(max(performance.singer.place - 1, 0))
  }

  // The letter keys play only once the text field has given them up.
  Window.focus("stage")
}

view Page() {
  var listener = shortcuts.Listener()

  <main
    class="dark"
    on.keydown={
      if @listener.press(event, commands) is some(id) { run(id) } else { piano.key_down(event) }
    }
    on.keyup={piano.key_up(event)}
  >
    <header>
      <h1>"Sing What I Type"</h1>
      <p>"Type a lullaby, play its melody, and the moon sings it."</p>
    </header>
    <section id="stage" aria-label="Sing" tabindex="-1">
      if speaker.is_unavailable {
        <p class="alert warning">"There's no sound here. The voice needs Web Audio, and https."</p>
      }
      <div class="sky"><Moon/><Dial/></div>
      <Lyric/>
      <Piano/>
      <Controls/>
      <Hints/>
    </section>
    <section class="desk" aria-label="Write"><Desk/></section>
    <toasts.ToastList/>
  </main>
}

view Hints() {
  <footer>
    <p>"Each key sings a syllable. Overlap keys, or slide, to carry its vowel."</p>
    for command in commands key command.label {
      <button class="ghost small" on.click={run(command.id)}>
        {command.label}
        <span class="wide-only" aria-hidden="true"><shortcuts.KeyCaps keys={command.keys}/></span>
      </button>
    }
  </footer>
}
