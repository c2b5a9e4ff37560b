// The choice of voice.
import ./performance
import ./voice { Timbre }

pub view VoiceButtons() {
  <div class="voices" role="group" aria-label="Voice">
    <h2>"Voice"</h2>
    for timbre in Timbre.all {
      <button
        class="ghost"
        aria-pressed={timbre == performance.timbre}
        on.click={performance.set_timbre(timbre)}
      >
        {timbre.label}
      </button>
    }
  </div>
}
