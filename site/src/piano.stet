// The piano, which is played by a pointer, by several fingers or from the computer's keyboard.
import ./keyboard { keys, pitch_at, pitch_of_code }
import ./performance
import ./singer { Finger, Pitch }

pub fn key_down(event: KeyEvent) {
  if hides_releases(event) { performance.release_all(:keyboard) }
  if event.in_text_field or event.ctrl or event.alt or event.meta { return }
  pitch = pitch_of_code(event.code) else return
  event.prevent_default()
  if not event.repeat { performance.press(:key(event.code), pitch) }
}

// A Mac doesn't report the release of any key while Command is down.
fn hides_releases(event: KeyEvent) -> Bool { event.meta }

pub fn key_up(event: KeyEvent) { performance.release(:key(event.code)) }

fn pointer_up(event: PointerEvent) { performance.release(:pointer(event.id)) }

fn pitch_under(event: PointerEvent) -> Pitch? {
  pitch_at(100.0 * event.x / event.width, 100.0 * event.y / event.height)
}

fn touch(event: PointerEvent) {
  if event.button != 0 { return }
  pitch = pitch_under(event) else return
  performance.press(:pointer(event.id), pitch)
}

// The person has reached another key, so this is a press, and stops a tune that's waiting.
// `performance.slide` would leave it waiting.
fn slide(event: PointerEvent) {
  finger = Finger.pointer(event.id)
  pitch = pitch_under(event) else return
  if performance.singer.can_slide(finger, pitch) { performance.press(finger, pitch) }
}

pub view Piano() {
  // A pitch that's repeated on one vowel is just held.
  live due_pitches = (performance.notes_for(performance.current)?.tones else [])
    .chunks_by(it => it.pitch)
    .map(run => run[0].pitch)

  // A phone gives a wide touch to the nearest thing that takes a mouse's press. Without a handler
  // for one, the piano would lose the touches at its edges to the buttons beside it.
  <div
    class="piano"
    role="group"
    aria-label="Piano"
    on.pointerdown={touch(event)}
    on.pointermove={slide(event)}
    on.pointerup={pointer_up(event)}
    on.pointercancel={pointer_up(event)}
    on.mousedown={}
    on.contextmenu={event.prevent_default()}
  >
    for key in keys {
      <div
        class={if key.is_black() { "key black" } else { "key white" }}
        class.down={performance.singer.touches.any(it => it.pitch == key.pitch)}
        class.due={@due_pitches.first() == key.pitch}
        class.carried={@due_pitches.find_last(key.pitch) is some(at) and at > 0}
        style.left="{key.left()}%"
        style.width="{key.width()}%"
        style.height="{key.height()}%"
      >
        <b>{key.cap}</b>
        <small>{key.name}</small>
      </div>
    }
  </div>
}
