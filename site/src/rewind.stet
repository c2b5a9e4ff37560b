// Start over and Back one, as keys and as buttons.
import widgets/shortcuts
import ./focus
import ./performance

type Rewind = start_over | back_one

// As a constant, this stops the proof of app.stet's claims, which can't follow the check of `keys`.
live commands = [
  shortcuts.Command { id: Rewind.start_over, label: "Start over", keys: "escape" },
  shortcuts.Command { id: Rewind.back_one, label: "Back one", keys: "backspace" },
]

var listener = shortcuts.Listener()

// Returns false if the key isn't one of these two.
pub fn handle_key(event: KeyEvent) -> Bool {
  match @listener.press(event, @commands) {
    // In the words, Escape only leaves them. If it's held, its repeats come from outside.
    some(:start_over) if event.in_text_field or event.repeat => focus.move_to_stage()
    some(how) => go_back(how)
    none => return false
  }

  true
}

fn go_back(how: Rewind) {
  match how {
    :start_over => performance.go_back_to(0)
    :back_one => performance.go_back_to(max(performance.singer.place - 1, 0))
  }

  focus.move_to_stage()
}

pub view RewindButtons() {
  for command in @commands key command.label {
    <button class="ghost small" on.click={go_back(command.id)}>
      {command.label}
      <span class="wide-only" aria-hidden="true"><shortcuts.KeyCaps keys={command.keys}/></span>
    </button>
  }
}
