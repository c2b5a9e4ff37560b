// The dial that hands the song down the generations.
import ./generations { descendant, last_generation, swaps }
import ./performance

// How far the dial turns to each side of straight up, and between two notches, in degrees.
const reach = 135.0
const notch = 2.0 * reach / F64(last_generation)

fn angle_of(generation: Int) -> F64 { F64(generation) * notch - reach }

fn turn_toward(event: PointerEvent) {
  angle = (event.x - event.width / 2.0).atan2(event.height / 2.0 - event.y).to_degrees()

  // Ignoring the gap at the bottom keeps a small overshoot from flipping it to the other end.
  if angle.abs() > reach + notch { return }
  performance.set_generation(((angle + reach) / notch).round().to_int_clamped())
}

fn turn_by_key(event: KeyEvent) {
  performance.set_generation(match event.key {
    "ArrowRight" | "ArrowUp" => performance.generation + 1
    "ArrowLeft" | "ArrowDown" => performance.generation - 1
    "Home" => 0
    "End" => last_generation
    else => return
  })

  event.prevent_default()
}

pub view Dial() {
  generation = performance.generation

  <div class="dial">
    <small>"As sung by"</small>
    <h2>{descendant(generation)}</h2>
    <Knob/>
    <p class="swap">
      if swaps.get(generation - 1) is some((one, other)) {
        if generation > 1 { "Now " }
        <b>{one.spelling}</b>" and "<b>{other.spelling}</b>
        if generation > 1 { " swap too." } else { " swap." }
      } else {
        "Turn to hand it down."
      }
    </p>
  </div>
}

view Knob() {
  var is_turning = false

  generation = performance.generation

  <svg
    viewBox="-60 -60 120 120"
    role="slider"
    tabindex="0"
    aria-label="Generation"
    aria-valuemin="0"
    aria-valuemax={last_generation}
    aria-valuenow={generation}
    aria-valuetext={descendant(generation)}
    on.keydown={turn_by_key(event)}
    on.pointerdown={
      @is_turning = event.button == 0
      if @is_turning { turn_toward(event) }
    }
    on.pointermove={if @is_turning { turn_toward(event) }}
    on.pointerup={@is_turning = false}
    on.pointercancel={@is_turning = false}
  >
    for mark in 0..=last_generation {
      <circle
        class="notch"
        class.passed={mark <= generation}
        cy="-53"
        r="3.5"
        transform="rotate({angle_of(mark)})"
      />
    }
    <g class="knob" style.rotate="{angle_of(generation)}deg">
      <circle r="40" fill="#37356e" stroke="#37356e" stroke-width="5" stroke-dasharray="3.14"/>
      <circle r="33" fill="#48458a"/>
      <path d="M 0 -14 V -34"/>
    </g>
  </svg>
}
