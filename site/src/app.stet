import site
import widgets/shortcuts
import widgets/toasts
import ./desk { Desk }
import ./piano
import ./speaker { BrowserSpeaker, Speaker }
import ./stage { Stage }

const config = site.Config { base: "./" }

with Speaker = BrowserSpeaker {}

view Page() {
  var listener = shortcuts.Listener()

  fn key_down(event: KeyEvent) {
    match @listener.press(event, stage.commands) {
      some(shortcut) => stage.run(shortcut)
      none => piano.key_down(event)
    }
  }

  <main class="dark" on.keydown={key_down(event)} on.keyup={piano.key_up(event)}>
    <header>
      <h1>"Sing What I Type"</h1>
      <p>"Type a lullaby, play its melody, and the moon sings it."</p>
    </header>
    <section id="stage" aria-label="Sing" tabindex="-1"><Stage/></section>
    <section class="desk" aria-label="Write"><Desk/></section>
    <toasts.ToastList/>
  </main>
}
