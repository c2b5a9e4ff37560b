// The synthesizer. A buzz and a breath pass through the tract's resonances, and a hiss joins them.
import math { tau }
import ./filters { Band, Buzz, Echo, Noise, Resonator, sample_rate }
import ./singer { Cue }
import ./tract { Tract }

// A smaller throat has higher resonances.
pub table Timbre | label: Str | lowest_hertz: F64 | brightness: F64 {
  deep           | "Deep"     | 110.0             | 1.0
  warm           | "Warm"     | 174.61            | 1.12
  small          | "Small"    | 261.63            | 1.27
}

// The filters are retuned every millisecond.
const samples_per_step = 32
const loudness = 0.16

// These resonances hardly move in speech, but without them the voice is dull.
const upper_formants = [3400.0, 4400.0, 5500.0, 6600.0, 7700.0]

// Echoes that fade toward zero forever reach numbers so tiny that processors slow down on them.
const inaudible = 1e-12

pub type Voice {
  timbre: Timbre,
  tract: Tract = Tract(),
  buzz: Buzz = Buzz {},
  noise: Noise = Noise {},
  formants: List<Resonator> = List.filled(3 + upper_formants.size, Resonator {}),
  hiss_band: Band = Band {},
  room: List<Echo> = [Echo(947), Echo(1193), Echo(1423), Echo(1709)],
  buzz_level: F64 = 0.0,
  vibrato_phase: F64 = 0.0,
  vibrato_depth: F64 = 0.0,
}

pub fn Voice.new(timbre: Timbre) -> Voice { Voice { timbre } }

pub fn Voice.set_timbre(edit self, timbre: Timbre) { @timbre = timbre }

pub fn Voice.follow(edit self, cue: Cue) { @tract.follow(cue) }

pub fn Voice.fill(edit self, edit samples: [F32]) {
  for start in 0..samples.size by samples_per_step {
    @fill_step(edit samples[start..min(start + samples_per_step, samples.size)])
  }
}

fn Voice.fill_step(edit self, edit samples: [F32]) {
  seconds = F64(samples.size) / F64(sample_rate)
  @tract.advance(seconds)
  semitones = @waver(seconds) + @tract.pitch
  hertz = @timbre.lowest_hertz * (semitones / 12.0).exp2()
  @retune(hertz)

  air = @tract.air
  buzz_change = (air.buzz / @natural_level(hertz) - @buzz_level) / F64(samples.size)
  for edit sample in samples {
    @buzz_level += buzz_change
    noise = @noise.next()
    var throat = @buzz.next(hertz) * @buzz_level + noise * (air.breath * 0.4 + inaudible)
    for edit formant in @formants { throat = formant.boost(throat) }

    dry = throat + @hiss_band.pass(noise) * air.hiss * @tract.hiss.loudness * 0.45
    var echoes = 0.0
    for edit echo in @room { echoes += echo.next(dry) }

    sample = F32(((dry + echoes * 0.045) * loudness).tanh())
  }
}

// Gives the vibrato in semitones. It grows as a note is held.
fn Voice.waver(edit self, seconds: F64) -> F64 {
  (target, speed) = if @tract.air.buzz > 0.6 { (0.22, 1.5) } else { (0.0, 30.0) }
  @vibrato_depth += (target - @vibrato_depth) * speed * seconds
  @vibrato_phase = (@vibrato_phase + 5.2 * seconds).floor_mod(1.0)
  @vibrato_depth * (tau * @vibrato_phase).sin()
}

fn Voice.retune(edit self, hertz: F64) {
  (first, second, third) = @tract.pose.formants
  scale = @timbre.brightness

  // A high note's harmonics are far apart, and would miss a narrow resonance altogether.
  spread = hertz * 0.2
  damping = @tract.air.muffle * 450.0
  for at, formant in upper_formants { @formants[at].tune(formant * scale, formant * 0.1 + damping) }

  // The ones that move come last, so that no later filter magnifies the jolt of a quick move.
  edit moving = @formants[upper_formants.size..]
  moving[0].tune(third * scale, 130.0 + spread + damping)
  moving[1].tune(second * scale, 75.0 + spread + damping)
  moving[2].tune(max(first * scale, hertz * 0.9), 55.0 + spread)
  @hiss_band.tune(@tract.hiss.hertz * scale.sqrt(), @tract.hiss.bandwidth)
}

// How loud the buzz would come out. Left alone, a note whose harmonic happened to meet a resonance
// would be several times louder than its neighbors.
fn Voice.natural_level(self, hertz: F64) -> F64 {
  var total = 0.0
  for number in 1..=24 {
    harmonic = F64(number)
    var power = 0.2 / (harmonic * harmonic)
    for formant in @formants { power *= formant.power_at(hertz * harmonic) }
    total += power
  }

  total.sqrt()
}
