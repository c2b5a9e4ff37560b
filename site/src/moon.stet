// The singer's face, among the stars. It's also a key, which finds its own notes.
import ./arrangement { Tone }
import ./mouth { Mouth }
import ./performance
import ./playback
import ./recorder

// Each star's x, y and size. Each note lights one of them.
const stars = [
  (-200.0, -85.0, 1.0), (-160.0, -20.0, 0.5), (-205.0, 60.0, 0.7), (-135.0, 105.0, 0.45),
  (-120.0, -112.0, 0.6), (140.0, -100.0, 0.8), (190.0, -45.0, 0.45), (165.0, 35.0, 1.1),
  (150.0, 105.0, 0.55),
]

live touches = performance.singer.touches.filter(it => it.finger is :moon(_))

fn touch(pointer: Int) {
  if not performance.can_use_tune { return }

  // A tune lets go first, so that the ★ moves on from its syllable to the underlined one.
  playback.stop()
  if @touches.last() is some(held) {
    // A second finger joins the first, wherever that has got to.
    performance.press(:moon(pointer), held.pitch)
  } else if performance.notes_for(performance.current) is some(notes) {
    performance.press(:moon(pointer), notes.tones[0].pitch)
    carry_vowel(notes.tones)
  }
}

// Only the moon slides, where others press again. A timer moves its fingers, so they may have been
// lifted, and the person has done nothing that should stop a waiting tune.
action carry_vowel(tones: List<Tone>) {
  restart if running

  for at in 1..tones.size {
    await sleep(Duration.from_ms(tones[at - 1].length))
    for held in copy @touches { performance.slide(held.finger, tones[at].pitch) }
  }
}

fn pointer_up(pointer: Int) { performance.release(:moon(pointer)) }

pub view Moon() {
  <div class="moon" class.pressable={performance.can_use_tune}>
    <svg viewBox="-120 -125 240 250" role="img" aria-label="The moon, whose mouth forms each sound">
      <radialGradient id="glow">
        <stop offset="0.5" stop-color="#f6d58a" stop-opacity="0.55"/>
        <stop offset="0.75" stop-color="#f6d58a" stop-opacity="0.14"/>
        <stop offset="1" stop-color="#f6d58a" stop-opacity="0"/>
      </radialGradient>
      <radialGradient id="moon-skin" cx="0.4" cy="0.35" r="0.7">
        <stop offset="0" stop-color="#fff7dc"/>
        <stop offset="1" stop-color="#f0cb7e"/>
      </radialGradient>
      for i, (x, y, size) in stars key i {
        <path
          class="star"
          class.lit={performance.singer.touches.any(it => it.pitch % stars.size == i)}
          d="M 0 -9 Q 1 -1 9 0 Q 1 1 0 9 Q -1 1 -9 0 Q -1 -1 0 -9"
          transform="translate({x} {y}) scale({size})"
        />
      }
      <Face/>
    </svg>
    if performance.can_use_tune { <p>"Touch the moon to sing"</p> }
  </div>
}

// The moon glows as it sings, and tips its head and lifts its brows for the high notes.
view Face() {
  // Only by ending a recording could it change a song, and it can't be pressed during one.
  claim never uses Storage.set except [recorder.finish]

  live is_singing = mouth.motion.shape() != :rest
  live lift = if @is_singing { mouth.motion.pitch.round() - 5.0 } else { 0.0 }

  <circle class="glow" class.bright={@is_singing} r="160" fill="url(#glow)"/>
  <g class="swaying" style.rotate="{-@lift * 0.7}deg">
    // Having a handler for moves makes it follow a pointer that drifts off it.
    <circle
      class="face"
      r="104"
      fill="url(#moon-skin)"
      on.pointerdown={if event.button == 0 { touch(event.id) }}
      on.pointermove={}
      on.pointerup={pointer_up(event.id)}
      on.pointercancel={pointer_up(event.id)}
      on.contextmenu={event.prevent_default()}
    />
    <g fill="#d9ab5c" opacity="0.3">
      <circle cx="42" cy="-72" r="13"/>
      <circle cx="68" cy="-54" r="6"/>
      <circle cx="-80" cy="-30" r="8"/>
      <circle cx="-56" cy="68" r="7"/>
    </g>
    <g fill="#f2988a" opacity="0.45">
      <ellipse cx="-64" cy="18" rx="17" ry="12"/>
      <ellipse cx="64" cy="18" rx="17" ry="12"/>
    </g>
    <g fill="none" stroke="#6b4a3f" stroke-width="3.5" stroke-linecap="round">
      <path d="M -56 -18 q 17 17 34 0 M 22 -18 q 17 17 34 0"/>
      <path d="M -6 5 q 6 6 12 0" opacity="0.4"/>
      <path
        class="swaying"
        d="M -55 -39 q 13 -10 28 -6 M 55 -39 q -13 -10 -28 -6"
        opacity="0.4"
        style.translate="0 {-@lift * 0.8}px"
      />
    </g>
    <Mouth/>
  </g>
}
