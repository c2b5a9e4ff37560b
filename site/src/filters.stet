// The parts that the voice is built from: a buzz, a hiss, and filters to shape them.
import math { pi, tau }

// Speech needs nothing above half of this, and the browser converts it for the speakers.
pub const sample_rate = 32_000
const rate = F64(sample_rate)

// A sawtooth wave, which has every harmonic, as the vocal folds do.
pub data Buzz { phase: F64 = 0.0 }

pub fn Buzz.next(edit self, hertz: F64) -> F64 {
  step = hertz / rate
  @phase += step
  if @phase >= 1.0 { @phase -= 1.0 }

  // Rounding off the wave's edge keeps high notes from whistling out of tune.
  after_edge = max(1.0 - @phase / step, 0.0)
  before_edge = max(1.0 - (1.0 - @phase) / step, 0.0)
  2.0 * @phase - 1.0 + after_edge * after_edge - before_edge * before_edge
}

// White noise, from a xorshift generator.
pub data Noise { bits: u32 = 1 }

pub fn Noise.next(edit self) -> F64 {
  @bits ^= @bits <<% 13
  @bits ^= @bits >> 17
  @bits ^= @bits <<% 5
  F64(@bits) / 2_147_483_648.0 - 1.0
}

// A filter that rings at one frequency.
pub data Resonator {
  hertz: F64 = 1.0,
  bandwidth: F64 = 1.0,
  feedback: (F64, F64) = (0.0, 0.0),
  outputs: (F64, F64) = (0.0, 0.0),  // The latest is first.
}

pub fn Resonator.tune(edit self, hertz: F64, bandwidth: F64) {
  radius = (-pi * bandwidth / rate).exp()
  @hertz = hertz
  @bandwidth = bandwidth
  @feedback = (2.0 * radius * (tau * hertz / rate).cos(), -radius * radius)
}

fn Resonator.ring(edit self, input: F64) -> F64 {
  output = input + @feedback.0 * @outputs.0 + @feedback.1 * @outputs.1
  @outputs.1 = @outputs.0
  @outputs.0 = output
  output
}

// Boosts its own frequency, and leaves those far below it alone.
pub fn Resonator.boost(edit self, input: F64) -> F64 {
  @ring(input * (1.0 - @feedback.0 - @feedback.1))
}

// About how much `boost` multiplies the power of a tone.
pub fn Resonator.power_at(self, hertz: F64) -> F64 {
  ratio = hertz / @hertz
  1.0 / ((1.0 - ratio * ratio).powi(2) + (ratio * @bandwidth / @hertz).powi(2))
}

// Leaves its own frequency alone, and weakens the rest.
fn Resonator.isolate(edit self, input: F64) -> F64 {
  earlier = @outputs.1
  (@ring(input) - earlier) * (1.0 + @feedback.1) / 2.0
}

// Keeps one band of a noise, which comes out about as loud however wide the band is. A single
// resonator would leak so much treble that a "p" would burst like a "t".
pub data Band { first: Resonator = Resonator {}, second: Resonator = Resonator {} }

pub fn Band.tune(edit self, hertz: F64, bandwidth: F64) {
  @first.tune(hertz, bandwidth)
  @second.tune(hertz, bandwidth)
}

pub fn Band.pass(edit self, noise: F64) -> F64 {
  @second.isolate(@first.isolate(noise)) * (rate / @first.bandwidth).sqrt()
}

// One fading, darkening echo. A few of them together sound like a small room.
pub type Echo { samples: List<F64>, at: Int = 0, darkened: F64 = 0.0 }

pub fn Echo.new(delay_in_samples: Size) -> Echo {
  Echo { samples: List.filled(delay_in_samples, 0.0) }
}

pub fn Echo.next(edit self, input: F64) -> F64 {
  @darkened += (@samples[@at] - @darkened) * 0.45
  @samples[@at] = input + @darkened * 0.68
  @at = (@at + 1) % @samples.size
  @darkened
}
