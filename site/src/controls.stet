// The buttons that play, record, fit and save the tune.
import browser
import icons { Icon }
import worker
import widgets/toasts
import ./arrangement { sing_song }
import ./focus
import ./lines { locate }
import ./performance
import ./playback { Playing }
import ./recorder
import ./songbook
import ./sound_file { sing_to_wav }

action save_sound() {
  skip if running

  (lyric, sizes) = (performance.lyric, performance.typed_or_hummed_line_sizes)
  (tune, timbre) = (songbook.song.tune, performance.timbre)
  name = "{songbook.title.label}.wav"
  match await worker.run(() => sing_to_wav(lyric, sing_song(tune, sizes), timbre)) {
    some(some(wav)) => Files.download(File([Uint8Array(wav)], name, type: "audio/wav"))
    some(none) =>
      toasts.show("This song is over ten minutes, which is too long to save.", kind: :warning)
    none => toasts.show("The sound couldn't be made. Check your connection.", kind: :error)
  }
}

fn record_line() {
  (line, _) =
    locate(songbook.typed_line_sizes, performance.upcoming) else panic("the song has words")
  recorder.start(:line(line))

  // The button is about to be disabled, and can't keep the focus.
  focus.move_to_stage()
}

fn fit_note_for_note() {
  songbook.revise_with_undo(songbook.title, :fit_note_for_note, "The tune is fitted to the words.")
}

pub view FitButton() {
  if not songbook.mismatches.is_empty() {
    <button class="small" disabled={recorder.is_recording} on.click={fit_note_for_note()}>
      "Fit note for note"
    </button>
  }
}

// The row under the piano.
pub view Controls() {
  can_use_tune = performance.can_use_tune

  <div class="controls">
    <PlayButton how={:once} label="Listen" class="primary" disabled={not can_use_tune}/>
    <PlayButton
      how={:through_generations}
      label="Hand it down"
      disabled={not can_use_tune or songbook.syllables.is_empty()}
    />
    <RecordButton/>
    <button disabled={not can_use_tune or songbook.syllables.is_empty()} on.click={record_line()}>
      <Icon name={icons.list_music}/>"Record this line"
    </button>
    <button disabled={not can_use_tune} aria-busy={save_sound.running} on.click={save_sound()}>
      <Icon name={icons.download}/>"Save the sound"
    </button>
  </div>
}

view PlayButton(how: Playing, label: Str, ...button) {
  live is_playing = playback.playing == how

  <button ... on.click={if @is_playing { playback.stop() } else { playback.start(how) }}>
    if @is_playing {
      <Icon name={icons.pause}/>"Pause"
    } else {
      <Icon name={if how == :once { icons.play } else { icons.hourglass }}/>{label}
    }
  </button>
}

view RecordButton() {
  <button
    class.recording={recorder.is_recording}
    disabled={songbook.syllables.is_empty() and not recorder.is_recording}
    on.click={if recorder.is_recording { recorder.finish() } else { recorder.start(:whole_tune) }}
  >
    if recorder.is_recording {
      <Icon name={icons.square}/>"Done"
    } else {
      <Icon name={icons.circle_dot}/>"Record a tune"
    }
  </button>
}
