// Where the words are typed, with a note on each unknown spelling.
import ./flags
import ./songbook

pub view Editor() {
  live unknown = flags.unknown_spellings(songbook.syllables)

  <label>
    "Spell the words the way they sound"
    <textarea
      spellcheck="false"
      autocomplete="off"
      autocorrect="off"
      placeholder="Sleep, migh baybee, sleep"
      value={songbook.words}
      on.input={songbook.set_words(value)}
    ></textarea>
  </label>
  <div class="verdict" role="status">
    if not @unknown.is_empty() {
      <ul class="flags">
        for letters in @unknown {
          <li><b>{letters}</b>" {flags.advice(letters)}"</li>
        }
      </ul>
    } else if not songbook.words.is_blank() {
      <p>"{songbook.syllables.size.with_noun("syllable", "syllables")}, all on the chart."</p>
    }
  </div>
}
