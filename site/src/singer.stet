// Decides what each press and release of a key sings. The voice knows only what these cues tell it,
// and only a `finish` carries a closing consonant, so it has no way to sound one early.
import ./sounds { Sound }
import ./syllables { Parts, hum }

pub const key_count = 18

// Semitones above the keyboard's lowest key.
pub type Pitch = Int where 0 <= it < key_count

// Whatever is holding a note down. Two fingers may hold the same note.
pub type Finger = key(code: Text) | pointer(id: Int) | moon(pointer: Int) | tune

// Fingers that can be lifted together. A person has the computer's keyboard, and the pointers too.
pub type Group = keyboard | person | tune

pub fn Finger.is_in(self, group: Group) -> Bool {
  claim if group == :keyboard { result == (self is :key(_)) }
  claim if group != :keyboard { result == ((group == :tune) == (self is :tune)) }

  match self {
    :key(_) => group is :keyboard | :person
    :pointer(_) | :moon(_) => group == :person
    :tune => group == :tune
  }
}

pub data Touch { finger: Finger, pitch: Pitch }

pub type Cue =
  | begin(opening: List<Sound>, held: Sound, pitch: Pitch)
  | glide(pitch: Pitch)
  | finish(closing: List<Sound>)

pub type Singer {
  pub readonly place: Size = 0,  // How many of the lyric's syllables are behind the singer.
  pub readonly touches: List<Touch> = [],  // The newest is last, and is the one that's heard.
  closing: List<Sound> = [],
}
  // While a syllable is held, no method loses its closing, only `move_to` moves the lyric, and only
  // a release lifts a finger.
  claim every pub method {
    if old @touches.size > 0 { @closing == old @closing }
  }
  claim every pub method except [move_to] {
    if old @touches.size > 0 { @place == old @place }
  }
  claim every pub method except [release, release_all] {
    every touch in old @touches { @touches.any(it => it.finger == touch.finger) }
  }

pub fn Singer.new() -> Singer { Singer {} }

pub fn Singer.is_singing(self) -> Bool { not @touches.is_empty() }

// The syllable that a new press would sing. After the last one, the song starts again.
pub fn Singer.next(self, syllable_count: Size) -> Size {
  claim result == if @place < syllable_count { @place } else { 0 }

  if @place >= syllable_count { return 0 }
  @place
}

// A finger carries its vowel to another note by pressing again, and still needs only one release.
pub fn Singer.press(edit self, finger: Finger, pitch: Pitch, lyric: [Parts]) -> Cue {
  spec was_singing = old @touches.size > 0
  spec due = old @next(lyric.size)

  // An overlapping note never advances the lyric, and changes nothing in the sound but its pitch.
  claim if was_singing { result == :glide(pitch) and @place == old @place }
  claim if was_singing { @closing == old @closing }

  // Any other press sings the next syllable, and keeps its closing back.
  claim if not was_singing and lyric.size > 0 {
    result == :begin(lyric[due].opening, lyric[due].held, pitch)
      and @closing == lyric[due].closing
      and @place == due + 1
  }

  // A press never cuts a word short, and never loses track of a key that's down.
  claim result is not :finish(_)
  claim @touches == old @touches.filter(it => it.finger != finger) + [Touch { finger, pitch }]

  is_overlapping = @is_singing()
  @touches.retain(it => it.finger != finger)
  @touches.push(Touch { finger, pitch })
  if is_overlapping { return :glide(pitch) }

  at = @next(lyric.size)
  parts = lyric.get(at) else hum
  @place = min(at + 1, lyric.size)
  @closing = parts.closing
  :begin(parts.opening, parts.held, pitch)
}

// Whether this finger is down, and on another note.
pub fn Singer.can_slide(self, finger: Finger, pitch: Pitch) -> Bool {
  @touches.any(it => it.finger == finger and it.pitch != pitch)
}

// Unlike a press, this can't begin a syllable, so it's safe to call after the finger may have gone.
pub fn Singer.slide(edit self, finger: Finger, pitch: Pitch) -> Cue? {
  spec moves = old @touches.any(it => it.finger == finger and it.pitch != pitch)

  claim if moves { result == :glide(pitch) } else { result is none and identical(self, old self) }
  claim if moves {
    @touches == old @touches.filter(it => it.finger != finger) + [Touch { finger, pitch }]
  }

  claim @place == old @place and @closing == old @closing

  if not @can_slide(finger, pitch) { return none }
  @press(finger, pitch, [])
}

pub fn Singer.release(edit self, finger: Finger) -> Cue? {
  spec was_down = old @touches.any(it => it.finger == finger)
  spec was_last = old @touches.size > 0 and old @touches.all(it => it.finger == finger)

  // The closing is sung when the last key is released, and at no other time.
  claim (result is some(:finish(_))) == was_last
  claim if was_last { result == :finish(old @closing) }

  // While other keys are down, the vowel goes on at the newest one's pitch.
  claim if was_down and @touches.last() is some(newest) { result == :glide(newest.pitch) }
  claim if not was_down { result is none }
  claim @touches == old @touches.filter(it => it.finger != finger)
  claim @place == old @place and @closing == old @closing

  if not @touches.any(it => it.finger == finger) { return none }
  @touches.retain(it => it.finger != finger)
  @cue_after_release()
}

pub fn Singer.release_all(edit self, group: Group) -> Cue? {
  spec was_down = old @touches.any(it => it.finger.is_in(group))
  spec was_last = was_down and old @touches.all(it => it.finger.is_in(group))

  // The voice is never left droning, no word is closed twice, and all other keys stay down.
  claim (result is some(:finish(_))) == was_last
  claim if was_last { result == :finish(old @closing) }
  claim if was_down and @touches.last() is some(newest) { result == :glide(newest.pitch) }
  claim if not was_down { result is none }
  claim @touches == old @touches.filter(it => not it.finger.is_in(group))
  claim @place == old @place and @closing == old @closing

  if not @touches.any(it => it.finger.is_in(group)) { return none }
  @touches.retain(it => not it.finger.is_in(group))
  @cue_after_release()
}

fn Singer.cue_after_release(self) -> Cue {
  if @touches.last() is some(newest) { :glide(newest.pitch) } else { :finish(@closing) }
}

// Passes on a cue that's no part of the lyric, unless it would interrupt a syllable.
pub fn Singer.aside(self, cue: Cue) -> Cue? {
  claim if @touches.is_empty() { result == cue } else { result is none }

  if @is_singing() { none } else { cue }
}

// A syllable that's being held still ends as it would have.
pub fn Singer.move_to(edit self, place: Size) {
  claim identical(self, Singer { ..old self, place })

  @place = place
}
