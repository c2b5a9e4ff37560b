// Where the words are typed, with a note on each unknown spelling.
import ./flags
import ./recorder
import ./respelling
import ./songbook
import ./songs { Song, original }

const suggestions_shown = 3

fn restore() {
  songbook.replace_song(songbook.title, original(songbook.title), "The original is back.")
}

fn respell() {
  song = Song { ..songbook.song, words: respelling.respell(songbook.words) }
  songbook.replace_song(songbook.title, song, "The words are respelled.")
}

pub view Editor() {
  live unknown = flags.unknown_spellings(songbook.syllables)

  <label>
    "Spell the words the way they sound"
    <textarea
      spellcheck="false"
      autocomplete="off"
      autocorrect="off"
      placeholder="Sleep, migh baybee, sleep"
      value={songbook.words}
      on.input={songbook.set_words(value)}
    ></textarea>
  </label>
  <small class="way-out wide-only">"Esc to play"</small>
  <div class="verdict" role="status">
    if not @unknown.is_empty() {
      <ul class="flags">
        for letters in @unknown {
          <li><b>{letters}</b>" {flags.advice(letters)}"</li>
        }
      </ul>
    } else if not songbook.words.is_blank() {
      <p>"{songbook.syllables.size.with_noun("syllable", "syllables")}, all on the chart."</p>
    }
  </div>
  <Suggestion/>
  if songbook.title != :own and songbook.song != original(songbook.title) {
    // A recording would end, and replace the original tune as soon as it was back.
    <button class="link restore" disabled={recorder.is_recording} on.click={restore()}>
      "Restore the original"
    </button>
  }
}

view Suggestion() {
  live changes = respelling.suggestions(songbook.words).map(((from, to)) => "{from} → {to}")

  if @changes.is_empty() { return }

  shown = min(@changes.size, suggestions_shown)

  <div class="suggestion">
    <p>
      "Sounds better as: {@changes[..shown].join(", ")}"
      if @changes.size > shown { ", and {@changes.size - shown} more" }
    </p>
    <button class="small" on.click={respell()}>"Respell"</button>
  </div>
}
