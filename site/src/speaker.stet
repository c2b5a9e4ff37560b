// Runs the voice on the browser's audio thread, and passes it the singer's cues in order.
import browser
import sound
import ./filters { sample_rate }
import ./singer { Cue }
import ./voice { Timbre, Voice }

pub port Speaker {
  turn_on()
  play(cue: Cue, timbre: Timbre)
}

pub var is_unavailable = false

var is_on = false
var audio: AudioContext? = none
var unsent: List<(Cue, Timbre)> = []

pub data BrowserSpeaker {}

pub BrowserSpeaker is Speaker {
  fn turn_on(self) { start() }

  fn play(self, cue: Cue, timbre: Timbre) { send(cue, timbre) }
}

fn start() { @is_on = true }

fn send(cue: Cue, timbre: Timbre) {
  if @is_unavailable { return }
  @unsent.push((cue, timbre))
  wake()
}

// A browser keeps sound suspended until it's asked during a press, and may suspend it again later.
action wake() {
  overlap if running

  if @audio is some(context) and context.state != :running { await context.resume() }
}

task run_voice {
  run while @is_on

  await feed_voice()
  @is_unavailable = true
}

// Returns only if the browser can't make the sound.
fn feed_voice() {
  if not window.supports("AudioContext") { return }
  context = AudioContext(sample_rate: F64(sample_rate))
  @audio = context
  var (node, voice) = await sound.keep(context, () => Voice(:warm), Voice.fill) else return
  node.connect(context.destination)
  loop {
    await until not @unsent.is_empty()
    cues = replace(edit @unsent, [])
    await voice.run((edit it) => {
      for (cue, timbre) in cues {
        it.set_timbre(timbre)
        it.follow(cue)
      }
    })
  }
}
