// The vocal tract, which moves smoothly through the gestures that the singer's cues call for. The
// sound and the drawn mouth each run one, and give it the same cues.
import ./gestures { Air, Gesture }
import ./shapes { Hiss, Shape, hiss_of }
import ./singer { Cue, Pitch }
import ./sounds { Sound }

// The longest that a new syllable waits for earlier ones to end, in seconds.
const longest_wait = 0.09
const pitch_lag = 0.03

// A shape, or somewhere between two.
pub data Pose { formants: (F64, F64, F64), gap: F64, width: F64, teeth: F64, tongue: F64 }

data Step { gesture: Gesture, pitch: Pitch }

pub type Tract {
  pub readonly pose: Pose = pose_of(:rest),
  pub readonly air: Air = Air {},
  pub readonly hiss: Hiss = hiss_of(:rest),
  pub readonly pitch: F64 = 0.0,
  step: Step = Step { gesture: gestures.rest, pitch: 0 },  // It lasts until another is waiting.
  waiting: List<Step> = [],
  held: Sound = :m,
}

pub fn Tract.new() -> Tract { Tract {} }

// The shape that the mouth is in, or on its way to.
pub fn Tract.shape(self) -> Shape { @step.gesture.shape }

pub fn Tract.is_still(self) -> Bool {
  @shape() == :rest and @waiting.is_empty() and @step.gesture.seconds < -0.8
}

pub fn Tract.follow(edit self, cue: Cue) {
  match cue {
    :begin(opening, held, pitch) => {
      @hurry()
      @held = held
      @plan(gestures.open(opening, held), pitch)
    }
    :glide(pitch) => if @waiting.is_empty() {
      @step.pitch = pitch
    } else {
      @waiting[@waiting.size - 1].pitch = pitch
    }
    :finish(closing) =>
      @plan(gestures.close(@held, closing), @waiting.last()?.pitch else @step.pitch)
  }
}

fn Tract.plan(edit self, planned: [Gesture], pitch: Pitch) {
  @waiting += planned.map(gesture => Step { gesture, pitch })
}

// Squeezes whatever is still to be sung, so that the voice can't fall behind a fast player.
fn Tract.hurry(edit self) {
  left = max(@step.gesture.seconds, 0.0) + @waiting.sum(it => it.gesture.seconds)
  if left <= longest_wait { return }
  @step.gesture.seconds *= longest_wait / left
  for edit step in @waiting { step.gesture.seconds *= longest_wait / left }
}

pub fn Tract.advance(edit self, seconds: F64) {
  var left = seconds
  while not @waiting.is_empty() and @step.gesture.seconds <= left {
    remainder = max(@step.gesture.seconds, 0.0)
    @move_for(remainder)
    left -= remainder
    @step = @waiting.remove(0)
  }

  @move_for(left)
}

fn Tract.move_for(edit self, seconds: F64) {
  @step.gesture.seconds -= seconds
  gesture = @step.gesture

  // A note that follows silence starts in tune, and doesn't slide from the one before.
  pitch_share = if @air.buzz < 0.05 { 1.0 } else { share(seconds, pitch_lag) }
  @pitch = mix(@pitch, F64(@step.pitch), pitch_share)
  @pose = mix_poses(@pose, pose_of(gesture.shape), share(seconds, gesture.shape_lag))
  @air = mix_air(@air, gesture.air, share(seconds, gesture.air_lag))

  // A hiss keeps its color as it dies away.
  if gesture.air.hiss > 0.0 { @hiss = hiss_of(gesture.shape) }
}

fn pose_of(shape: Shape) -> Pose {
  Pose {
    formants: shape.formants,
    gap: shape.gap,
    width: shape.width,
    teeth: shape.teeth,
    tongue: shape.tongue,
  }
}

// How much of the way to its target something moves. Two short moves add up to one long one.
fn share(seconds: F64, lag: F64) -> F64 { 1.0 - (-seconds / lag).exp() }

fn mix(from: F64, to: F64, amount: F64) -> F64 { from + (to - from) * amount }

fn mix_poses(from: Pose, to: Pose, amount: F64) -> Pose {
  Pose {
    formants: (
      mix(from.formants.0, to.formants.0, amount),
      mix(from.formants.1, to.formants.1, amount),
      mix(from.formants.2, to.formants.2, amount),
    ),
    gap: mix(from.gap, to.gap, amount),
    width: mix(from.width, to.width, amount),
    teeth: mix(from.teeth, to.teeth, amount),
    tongue: mix(from.tongue, to.tongue, amount),
  }
}

fn mix_air(from: Air, to: Air, amount: F64) -> Air {
  Air {
    buzz: mix(from.buzz, to.buzz, amount),
    breath: mix(from.breath, to.breath, amount),
    hiss: mix(from.hiss, to.hiss, amount),
    muffle: mix(from.muffle, to.muffle, amount),
  }
}
