const sleep_tight: List<Parts> = [
  Parts { opening: [:s, :l], held: :ee, closing: [:p] },
  Parts { opening: [:t], held: :igh, closing: [:t] },
]

const thumb = Finger.pointer(1)
const pinkie = Finger.pointer(2)

test "separate presses sing each syllable, and then start again" {
  var singer = Singer()
  expect singer.press(thumb, 0, sleep_tight) == :begin([:s, :l], :ee, 0)
  expect singer.release(thumb) == :finish([:p])
  expect singer.press(thumb, 4, sleep_tight) == :begin([:t], :igh, 4)
  expect singer.release(thumb) == :finish([:t])
  expect singer.press(thumb, 2, sleep_tight) == :begin([:s, :l], :ee, 2)
}

test "overlapping presses share a vowel, whichever is released first" {
  (first, last, pitch_left) = each((thumb, pinkie, 7), (pinkie, thumb, 0))
  var singer = Singer()
  _ = singer.press(thumb, 0, sleep_tight)
  expect singer.press(pinkie, 7, sleep_tight) == :glide(7)
  expect singer.release(first) == :glide(pitch_left)
  expect singer.release(last) == :finish([:p])
  expect singer.place == 1
}

test "a finger that slides to another key needs only one release" {
  var singer = Singer()
  _ = singer.press(thumb, 0, sleep_tight)
  expect singer.press(thumb, 2, sleep_tight) == :glide(2)
  expect singer.release(thumb) == :finish([:p])
  expect singer.release(thumb) is none
}

test "a slide moves only a finger that's down, and only to another note" {
  var singer = Singer()
  expect singer.slide(thumb, 2) is none and singer == Singer()
  _ = singer.press(thumb, 0, sleep_tight)
  expect singer.slide(thumb, 0) is none and singer.slide(pinkie, 2) is none
  expect singer.slide(thumb, 2) == :glide(2)
  expect singer.release(thumb) == :finish([:p]) and singer.place == 1
}

test "with no words, the singer hums" {
  var singer = Singer()
  expect singer.press(thumb, 5, []) == :begin([], :m, 5)
  expect singer.release_all(:person) == :finish([])
  expect singer.place == 0
}

test "letting go of one player's keys leaves the other's down" {
  var singer = Singer()
  _ = singer.press(thumb, 0, sleep_tight)
  expect singer.release_all(:tune) is none
  _ = singer.press(:tune, 7, sleep_tight)
  expect singer.release_all(:tune) == :glide(0)
  expect singer.release_all(:person) == :finish([:p])
}

test "however three fingers play, the lyric comes out in order" (moves: List<(u8, Bool)>) {
  var singer = Singer(), heard = List<Sound>()
  for (number, is_press) in moves {
    finger = Finger.pointer(number % 3)
    cue: Cue? = if is_press { singer.press(finger, 0, sleep_tight) } else { singer.release(finger) }
    if cue is some(:begin(opening, held, _)) { heard += opening + [held] }
    if cue is some(:finish(closing)) { heard += closing }
  }

  verse: List<Sound> = [:s, :l, :ee, :p, :t, :igh, :t]
  for at, sound in heard { expect sound == verse[at % verse.size] }
}
