// The row of buttons under the piano.
import icons { Icon }
import ./performance
import ./playback { Playing }
import ./recorder
import ./songbook
import ./voice { Timbre }

pub view Controls() {
  can_play = not songbook.song.tune.is_empty() and not recorder.is_recording

  <div class="controls">
    <PlayButton how={:once} label="Listen" class="primary" disabled={not can_play}/>
    <PlayButton
      how={:through_generations}
      label="Hand it down"
      disabled={not can_play or songbook.syllables.is_empty()}
    />
    <RecordButton/>
    <Voices/>
  </div>
}

view PlayButton(how: Playing, label: Str, ...button) {
  live is_playing = playback.playing == how

  <button ... on.click={if @is_playing { playback.stop() } else { playback.start(how) }}>
    if @is_playing {
      <Icon name={icons.pause}/>"Pause"
    } else {
      <Icon name={if how == :once { icons.play } else { icons.hourglass }}/>{label}
    }
  </button>
}

view RecordButton() {
  <button
    class.recording={recorder.is_recording}
    disabled={songbook.syllables.is_empty()}
    on.click={if recorder.is_recording { recorder.finish() } else { recorder.start() }}
  >
    if recorder.is_recording {
      <Icon name={icons.square}/>"Done"
    } else {
      <Icon name={icons.circle_dot}/>"Record a tune"
    }
  </button>
}

view Voices() {
  <div class="segmented" role="group" aria-label="Voice">
    for timbre in Timbre.all {
      <button aria-pressed={timbre == performance.timbre} on.click={performance.set_timbre(timbre)}>
        {timbre.label}
      </button>
    }
  </div>
}
