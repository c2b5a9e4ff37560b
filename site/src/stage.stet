// Where the song is sung: the moon, the lyric, the piano and their controls.
import browser
import widgets/shortcuts
import ./controls { Controls }
import ./dial { Dial }
import ./lyric { Lyric }
import ./moon { Moon }
import ./performance
import ./piano { Piano }
import ./recorder
import ./songbook
import ./speaker
import ./voice { Timbre }

pub type Shortcut = start_over | step_back

// As a constant, this stops the proof of app.stet's claims, which can't follow the check of `keys`.
pub live commands = [
  shortcuts.Command { id: Shortcut.start_over, label: "Start over", keys: "escape" },
  shortcuts.Command { id: Shortcut.step_back, label: "Back one", keys: "backspace" },
]

pub fn run(shortcut: Shortcut) {
  match shortcut {
    :start_over => performance.go_back_to(0)
    :step_back => performance.go_back_to(max(performance.singer.place - 1, 0))
  }

  take_focus()
}

// The letter keys play only once the text field has given them up.
pub fn take_focus() {
  stage = document.get_element_by_id("stage") else panic("the stage is always drawn")
  stage.focus(prevent_scroll: true)
}

fn fit_note_for_note() {
  songbook.revise_with_undo(songbook.title, :fit_note_for_note, "The tune is fitted to the words.")
}

table hint(is_recording: Bool, has_tune: Bool) -> Str {
  true  | _     => "Recording. Play a key for each syllable, at your own pace."
  false | true  => "Follow the ★, a key to a syllable. Overlap keys to carry a vowel."
  false | false => "Each key sings a syllable. Type your words, then record a tune."
}

pub view Stage() {
  if speaker.is_unavailable {
    <p class="alert warning">"There's no sound here. The voice needs Web Audio, and https."</p>
  }
  <div class="sky"><Voices/><Moon/><Dial/></div>
  <Lyric/>
  <div class="hints">
    <p>
      match recorder.scope {
        none
          | some(
            :whole_tune(_)
          ) => "{hint(recorder.is_recording, not songbook.song.tune.is_empty())}"
        some(:missing_line(line, _)) => "Line {line + 1} has gone from the words. Press Done."
        some(:line(line, _)) => "Recording line {line + 1}. Play a key for each of its syllables."
      }
    </p>
    <div>
      if not songbook.mismatches.is_empty() {
        <button class="small" disabled={recorder.is_recording} on.click={fit_note_for_note()}>
          "Fit note for note"
        </button>
      }
      for command in @commands key command.label {
        <button class="ghost small" on.click={run(command.id)}>
          {command.label}
          <span class="wide-only" aria-hidden="true"><shortcuts.KeyCaps keys={command.keys}/></span>
        </button>
      }
    </div>
  </div>
  <Piano/>
  <Controls/>
}

view Voices() {
  <div class="voices" role="group" aria-label="Voice">
    <h2>"Voice"</h2>
    for timbre in Timbre.all {
      <button
        class="ghost"
        aria-pressed={timbre == performance.timbre}
        on.click={performance.set_timbre(timbre)}
      >
        {timbre.label}
      </button>
    }
  </div>
}
