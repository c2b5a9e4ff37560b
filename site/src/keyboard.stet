// Where each note is, on the drawn piano and on a computer's keyboard.
import ./singer { Pitch }

// A code names a key by its place, so the two rows make a piano in any layout. Only the white keys
// have names, and those are in sol-fa because each voice starts on a different note.
pub data Key { key pitch: Pitch, code: Text, cap: Text, name: Text = "" }

pub const keys: List<Key> = [
  Key { pitch: 0, code: "KeyA", cap: "A", name: "do" },
  Key { pitch: 1, code: "KeyW", cap: "W" },
  Key { pitch: 2, code: "KeyS", cap: "S", name: "re" },
  Key { pitch: 3, code: "KeyE", cap: "E" },
  Key { pitch: 4, code: "KeyD", cap: "D", name: "mi" },
  Key { pitch: 5, code: "KeyF", cap: "F", name: "fa" },
  Key { pitch: 6, code: "KeyT", cap: "T" },
  Key { pitch: 7, code: "KeyG", cap: "G", name: "so" },
  Key { pitch: 8, code: "KeyY", cap: "Y" },
  Key { pitch: 9, code: "KeyH", cap: "H", name: "la" },
  Key { pitch: 10, code: "KeyU", cap: "U" },
  Key { pitch: 11, code: "KeyJ", cap: "J", name: "ti" },
  Key { pitch: 12, code: "KeyK", cap: "K", name: "do" },
  Key { pitch: 13, code: "KeyO", cap: "O" },
  Key { pitch: 14, code: "KeyL", cap: "L", name: "re" },
  Key { pitch: 15, code: "KeyP", cap: "P" },
  Key { pitch: 16, code: "Semicolon", cap: ";", name: "mi" },
  Key { pitch: 17, code: "Quote", cap: "'", name: "fa" },
]

// Sizes and places are percentages of the piano's width and height.
const white_width = 100.0 / 11.0
const black_width = white_width * 0.62
const black_height = 56.0

pub fn Key.is_black(self) -> Bool { @name.is_empty() }

pub fn Key.width(self) -> F64 {
  if @is_black() { black_width } else { white_width }
}

pub fn Key.height(self) -> F64 {
  if @is_black() { black_height } else { 100.0 }
}

pub fn Key.left(self) -> F64 {
  edge = F64(keys.count(it => it.pitch < @pitch and not it.is_black())) * white_width
  if @is_black() { edge - black_width / 2.0 } else { edge }
}

pub fn pitch_of_code(code: Str) -> Pitch? { keys.first_where(it => it.code == code)?.pitch }

pub fn pitch_at(x: F64, y: F64) -> Pitch? {
  under = keys.filter(it => it.left() <= x <= it.left() + it.width() and 0.0 <= y <= it.height())
  under.max_by(it => it.is_black())?.pitch
}
