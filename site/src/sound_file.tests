import test_tabs { becomes_true }
import ./arrangement { sing_song }
import ./lines { LineSize }
import ./speaker { Speaker }
import ./steps { SilentSpeaker, open_own_song, open_with_twinkles_tune, words_field }
import ./tune { read_tune }

fn song_of(score: Str, beat: Int, sizes: [LineSize]) -> List<SyllableNotes> {
  sing_song([read_tune(score, beat)], sizes)
}

// How often the wave changes sign in 50 ms. A hiss does that far more often than a vowel does.
fn crossings(wav: [u8], from_ms: Int) -> Int {
  var count = 0
  for sample in from_ms * 32..(from_ms + 50) * 32 {
    if (wav[45 + sample * 2] < 128) != (wav[47 + sample * 2] < 128) { count += 1 }
  }

  count
}

test "in the sound itself, the closing s comes only after the last note of a slur" {
  wav = sing_to_wav([Parts { held: :oo, closing: [:s] }], song_of("c~g", 500, [1]), :deep)
    else panic("it's short")
  for time in 0..800 by 50 { expect 0 < crossings(wav, time) < 100 }

  expect crossings(wav, 930) > 300
}

test "a song of over ten minutes is refused" {
  song = song_of("c", 10_000, List.filled(61, LineSize(1)))
  expect sing_to_wav(List.filled(61, Parts { held: :oo }), song, :deep) is none
}

test "a file has each syllable once, with a slur on one vowel, and goes round a short tune" {
  lyric = [
    Parts { held: :oo, closing: [:n] },
    Parts { opening: [:s], held: :u },
    Parts { held: :ar },
  ]
  expect timed_cues(lyric, song_of("c~g d", 500, [2, 1])) == [
    (:begin([], :oo, 0), 500), (:glide(7), 370), (:finish([:n]), 130),
    (:begin([:s], :u, 2), 370), (:finish([]), 130),
    (:begin([], :ar, 0), 500), (:glide(7), 500), (:glide(2), 370), (:finish([]), 130),
  ]
}

test "the page says when a song is too long to save" with test_tabs, Speaker = SilentSpeaker {} {
  tab = open_with_twinkles_tune("")
  tab.paste(words_field, "lah\n".repeat(120))
  tab.click("Save the sound")
  expect becomes_true(
    5s,
    () => tab.is_visible("This song is over ten minutes, which is too long to save."),
  )
  expect tab.downloads().is_empty()
}

test "the page saves a file as long as the song, as the dial has it"
    with test_tabs, Speaker = SilentSpeaker {} {
  tab = open_with_twinkles_tune("sleep tight")
  tab.click("Save the sound")
  expect becomes_true(5s, () => tab.downloads().size == 1)
  tab.press_in("Generation", "end")
  tab.click("Save the sound")
  expect becomes_true(5s, () => tab.downloads().size == 2)

  // The line's eight beats of 640 ms and the tail come to 6,120 ms, at 64 bytes each.
  files = tab.downloads()
  wav = files[0].body
  expect files[0].name == "Twinkle.wav" and wav.size == 44 + 391_680
  expect wav.starts_with("RIFF") and wav.le32(24) == 32_000 and wav.le32(40) == 391_680
  expect files[1].body.size == wav.size and files[1].body != wav
}

test "with no words, the page saves the whole tune" with test_tabs, Speaker = SilentSpeaker {} {
  tab = open_with_twinkles_tune("")
  tab.click("Save the sound")
  expect becomes_true(5s, () => tab.downloads().size == 1)

  // Twinkle has 49 beats of 640 ms, and the tail is a second.
  expect tab.downloads()[0].body.size == 44 + 32_360 * 64
}

test "the page saves a file in the chosen voice" with test_tabs, Speaker = SilentSpeaker {} {
  tab = open_own_song("guud night", "as")
  tab.click("Save the sound")
  expect becomes_true(5s, () => tab.downloads().size == 1)
  tab.click("Deep")
  tab.click("Save the sound")
  expect becomes_true(5s, () => tab.downloads().size == 2)
  files = tab.downloads()
  expect files.map(it => it.name) == ["My own.wav", "My own.wav"]
  expect files[0].body.size == files[1].body.size and files[0].body != files[1].body
}
