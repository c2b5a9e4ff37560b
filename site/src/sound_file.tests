import test_tabs { becomes_true }
import ./speaker { Speaker }
import ./steps { SilentSpeaker, open_with, words_field }
import ./tune { read_tune }

// How often the wave changes sign in 50 ms. A hiss does that far more often than a vowel does.
fn crossings(wav: [u8], from_ms: Int) -> Int {
  var count = 0
  for sample in from_ms * 32..(from_ms + 50) * 32 {
    if (wav[45 + sample * 2] < 128) != (wav[47 + sample * 2] < 128) { count += 1 }
  }

  count
}

test "in the sound itself, the closing s comes only after the last note of a slur" {
  wav = sing_to_wav([Parts { held: :oo, closing: [:s] }], read_tune("c~g", 500), :deep)
    else panic("it's short")
  for time in 0..800 by 50 { expect 0 < crossings(wav, time) < 100 }

  expect crossings(wav, 930) > 300
}

test "a song of over ten minutes is refused" {
  expect sing_to_wav(List.filled(61, Parts { held: :oo }), read_tune("c", 10_000), :deep) is none
}

test "a file has each syllable once, with a slur on one vowel, and repeats a short tune" {
  lyric = [
    Parts { held: :oo, closing: [:n] },
    Parts { opening: [:s], held: :u },
    Parts { held: :ar },
  ]
  expect timed_cues(lyric, read_tune("c~g d", 500)) == [
    (:begin([], :oo, 0), 500), (:glide(7), 370), (:finish([:n]), 130),
    (:begin([:s], :u, 2), 370), (:finish([]), 130),
    (:begin([], :ar, 0), 500), (:glide(7), 370), (:finish([]), 130),
  ]
}

test "the page says when a song is too long to save" with test_tabs, Speaker = SilentSpeaker {} {
  tab = open_with("")
  tab.paste(words_field, "lah ".repeat(850))
  tab.click("Save the sound")
  expect becomes_true(
    5s,
    () => tab.is_visible("This song is over ten minutes, which is too long to save."),
  )
  expect tab.downloads().is_empty()
}

test "the page saves a file as long as the song, as the dial has it"
    with test_tabs, Speaker = SilentSpeaker {} {
  tab = open_with("sleep tight")
  tab.click("Save the sound")
  expect becomes_true(5s, () => tab.downloads().size == 1)
  tab.press_in("Generation", "end")
  tab.click("Save the sound")
  expect becomes_true(5s, () => tab.downloads().size == 2)

  // Two beats of 640 ms and the tail come to 2,280 ms, at 64 bytes each.
  files = tab.downloads()
  wav = files[0].body
  expect files[0].name == "Twinkle.wav" and wav.size == 44 + 145_920
  expect wav.starts_with("RIFF") and wav.le32(24) == 32_000 and wav.le32(40) == 145_920
  expect files[1].body.size == wav.size and files[1].body != wav
}

test "with no words, the page saves the whole tune" with test_tabs, Speaker = SilentSpeaker {} {
  tab = open_with("")
  tab.click("Save the sound")
  expect becomes_true(5s, () => tab.downloads().size == 1)

  // Twinkle has 49 beats of 640 ms, and the tail is a second.
  expect tab.downloads()[0].body.size == 44 + 32_360 * 64
}
