// The words, a syllable at a time.
import ./songbook
import ./syllables { Syllable }

pub view Lyric() {
  <div id="lyric" role="group" aria-label="Syllables">
    if songbook.words.is_blank() {
      <p class="wordless">"There are no words yet, so the moon will hum."</p>
    } else {
      <p>
        for at, syllable in songbook.syllables key at {
          <SyllableTile syllable={syllable}/>
          if syllable.text().has('\n') { <br/> }
        }
      </p>
    }
  </div>
}

view SyllableTile(syllable: Syllable) {
  <span class="syllable" class.ends-word={syllable.text().has(' ')}>
    for i, spelling in syllable.spellings key i {
      <span class.unknown={spelling.meaning == :unknown}>{spelling.text}</span>
    }
  </span>
}
