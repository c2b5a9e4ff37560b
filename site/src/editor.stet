// Where the words are typed, with a note on each unknown spelling.
import ./flags
import ./songbook
import ./songs { original }

fn restore() {
  songbook.replace_song(songbook.title, original(songbook.title), "The original is back.")
}

pub view Editor() {
  live unknown = flags.unknown_spellings(songbook.syllables)

  <label>
    "Spell the words the way they sound"
    <textarea
      spellcheck="false"
      autocomplete="off"
      autocorrect="off"
      placeholder="Sleep, migh baybee, sleep"
      value={songbook.words}
      on.input={songbook.set_words(value)}
    ></textarea>
  </label>
  <div class="verdict" role="status">
    if not @unknown.is_empty() {
      <ul class="flags">
        for letters in @unknown {
          <li><b>{letters}</b>" {flags.advice(letters)}"</li>
        }
      </ul>
    } else if not songbook.words.is_blank() {
      <p>"{songbook.syllables.size.with_noun("syllable", "syllables")}, all on the chart."</p>
    }
  </div>
  if songbook.title != :own and songbook.song != original(songbook.title) {
    <button class="link restore" on.click={restore()}>"Restore the original"</button>
  }
}
