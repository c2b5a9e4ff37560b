// Runs the voice on the browser's audio thread, and passes it the singer's cues in order.
import browser
import sound
import ./filters { sample_rate }
import ./singer { Cue }
import ./voice { Timbre, Voice }

pub var timbre = Timbre.warm
pub var is_unavailable = false

var audio: AudioContext? = none
var unsent: List<Cue> = []

pub fn set_timbre(timbre: Timbre) { @timbre = timbre }

pub fn play(cue: Cue) {
  if @is_unavailable { return }
  @unsent.push(cue)
  wake()
}

// A browser keeps sound suspended until it's asked during a press, and may suspend it again later.
action wake() {
  overlap if running

  if @audio is some(context) and context.state != :running { await context.resume() }
}

task run_voice {
  await feed_voice()
  @is_unavailable = true
}

// Returns only if the browser can't make the sound.
fn feed_voice() {
  if not window.supports("AudioContext") { return }
  context = AudioContext(sample_rate: F64(sample_rate))
  @audio = context
  var (node, voice) = await sound.keep(context, () => Voice(:warm), Voice.fill) else return
  node.connect(context.destination)
  loop {
    await until not @unsent.is_empty()
    (cues, chosen) = (replace(edit @unsent, []), @timbre)
    await voice.run((edit it) => {
      it.set_timbre(chosen)
      for cue in cues { it.follow(cue) }
    })
  }
}
