// Where the words are typed, with a note on each unknown spelling.
import ./flags
import ./recorder
import ./respelling
import ./revisions { can_bring_back_tune, can_bring_back_words }
import ./songbook
import ./songs { original }

const suggestions_shown = 3

fn restore() {
  title = songbook.title
  songbook.revise_with_undo(title, :restore(original(title)), "The original is back.")
}

fn respell() {
  words = respelling.respell(songbook.words)
  songbook.revise_with_undo(songbook.title, :set_words(words), "The words are respelled.")
}

fn is_original() -> Bool {
  given = original(songbook.title)
  songbook.words == given.words and songbook.song.tune == given.tune
}

pub view Editor() {
  live unknown = flags.unknown_spellings(songbook.syllables)

  <EarlierVersions/>
  <div class="words">
    <label>
      "Spell the words the way they sound"
      <textarea
        spellcheck="false"
        autocomplete="off"
        autocorrect="off"
        placeholder="Sleep, migh baybee, sleep"
        value={songbook.words}
        on.input={songbook.revise(:set_words(value))}
      ></textarea>
    </label>
    <small class="way-out wide-only">"Esc to play"</small>
  </div>
  <div class="verdict" role="status">
    if not @unknown.is_empty() {
      <ul class="flags">
        for letters in @unknown {
          <li>
            if flags.invisible_name(letters) is some(name) { {name} } else { <b>{letters}</b> }
            " {flags.advice(letters)}"
          </li>
        }
      </ul>
    } else if not songbook.words.is_blank() {
      <p>"{songbook.syllables.size.with_noun("syllable", "syllables")}, all on the chart."</p>
    }
  </div>
  <Suggestion/>
  if songbook.title != :own and not is_original() {
    // A recording would end, and replace the original tune as soon as it was back.
    <button class="link restore" disabled={recorder.is_recording} on.click={restore()}>
      "Restore the original"
    </button>
  }
}

// These are above the field, which grows with its words, so a second press finds the same button.
view EarlierVersions() {
  <div class="earlier">
    if can_bring_back_words(songbook.song) {
      <button
        class="small"
        disabled={recorder.is_recording}
        on.click={songbook.revise(:bring_back_words)}
      >
        "Bring back earlier words"
      </button>
    }
    if can_bring_back_tune(songbook.song) {
      <button
        class="small"
        disabled={recorder.is_recording}
        on.click={songbook.revise(:bring_back_tune)}
      >
        "Bring back earlier tune"
      </button>
    }
  </div>
}

view Suggestion() {
  live changes = respelling.suggestions(songbook.words).map(((from, to)) => "{from} → {to}")

  if @changes.is_empty() { return }

  shown = min(@changes.size, suggestions_shown)

  <div class="suggestion">
    <p>
      "Sounds better as: {@changes[..shown].join(", ")}"
      if @changes.size > shown { ", and {@changes.size - shown} more" }
    </p>
    <button class="small" on.click={respell()}>"Respell"</button>
  </div>
}
