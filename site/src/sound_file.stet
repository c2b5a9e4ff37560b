// Sings a whole song into a WAV file.
import ./arrangement { SyllableNotes }
import ./filters { sample_rate }
import ./singer { Cue, Singer }
import ./syllables { Parts }
import ./voice { Timbre, Voice }

const longest_file = 10m

// Time for the last consonant and its echo.
const tail = 1000
const bytes_per_sample = 2

// Gives none if the song would last too long.
pub fn sing_to_wav(lyric: [Parts], song: [SyllableNotes], timbre: Timbre) -> List<u8>? {
  claim (result is none) == (timed_cues(lyric, song).sum(((_, wait)) => wait) + tail > 600_000)

  cues = timed_cues(lyric, song)
  length = cues.sum(((_, wait)) => wait) + tail
  if length > longest_file.ms() { return none }

  var wav = wav_header(sample_count(length) * bytes_per_sample), voice = Voice(timbre)
  for (cue, wait) in cues {
    voice.follow(cue)
    add_sound(edit wav, edit voice, wait)
  }

  add_sound(edit wav, edit voice, tail)
  wav
}

// Each cue, and the time until the next.
fn timed_cues(lyric: [Parts], song: [SyllableNotes]) -> List<(Cue, Int)> {
  var singer = Singer(), cues = List<(Cue, Int)>()
  for at in 0..lyric.size {
    notes = song.get(at) else break

    // One finger presses each tone in turn, as it does for Listen.
    for tone in notes.tones {
      cues.push((singer.press(:tune, tone.pitch, lyric), tone.length))
    }

    if singer.release_all(:tune) is some(cue) { cues.push((cue, notes.breath)) }
  }

  cues
}

fn sample_count(milliseconds: Int) -> Int { milliseconds * sample_rate / 1000 }

fn add_sound(edit wav: List<u8>, edit voice: Voice, length: Int) {
  var samples = List.filled(sample_count(length), F32(0.0))
  voice.fill(edit samples)
  for sample in samples {
    wav.put_le16(u16.wrap((F64(sample) * 32_767.0).to_int_clamped()))
  }
}

fn wav_header(sound_size: Int) -> List<u8> {
  var header = List<u8>()
  header.extend("RIFF")
  header.put_le32(u32(36 + sound_size))
  header.extend("WAVEfmt ")
  header.put_le32(16)  // The size of the next six fields.
  header.put_le16(1)   // The samples aren't compressed.
  header.put_le16(1)   // There's one channel.
  header.put_le32(sample_rate)
  header.put_le32(sample_rate * bytes_per_sample)
  header.put_le16(bytes_per_sample)
  header.put_le16(bytes_per_sample * 8)
  header.extend("data")
  header.put_le32(u32(sound_size))
  header
}
