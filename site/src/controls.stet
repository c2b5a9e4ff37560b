// The row of buttons under the piano.
import icons { Icon }
import ./performance
import ./playback { Playing }
import ./songbook
import ./voice { Timbre }

pub view Controls() {
  has_tune = not songbook.song.tune.is_empty()

  <div class="controls">
    <PlayButton how={:once} label="Listen" class="primary" disabled={not has_tune}/>
    <PlayButton
      how={:through_generations}
      label="Hand it down"
      disabled={not has_tune or songbook.syllables.is_empty()}
    />
    <Voices/>
  </div>
}

view PlayButton(how: Playing, label: Str, ...button) {
  live is_playing = playback.playing == how

  <button ... on.click={if @is_playing { playback.stop() } else { playback.start(how) }}>
    if @is_playing {
      <Icon name={icons.pause}/>"Pause"
    } else {
      <Icon name={if how == :once { icons.play } else { icons.hourglass }}/>{label}
    }
  </button>
}

view Voices() {
  <div class="segmented" role="group" aria-label="Voice">
    for timbre in Timbre.all {
      <button aria-pressed={timbre == performance.timbre} on.click={performance.set_timbre(timbre)}>
        {timbre.label}
      </button>
    }
  </div>
}
