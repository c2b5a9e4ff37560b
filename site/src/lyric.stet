// The words, a syllable at a time.
import page
import ./flags
import ./generations { inherited_letters }
import ./performance
import ./recorder
import ./songbook
import ./syllables { Syllable }

// Only the lyric's own box is scrolled, so that the piano stays under the player's fingers.
fn center_on(syllable: Str) {
  box = page.rect("#lyric") else return
  verse = page.rect("#lyric p") else return
  tile = page.rect(syllable) else return
  top = tile.y - verse.y + (tile.height - box.height) / 2.0
  Window.scroll("lyric", 0, top.to_int_clamped(low: 0))
}

pub view Lyric() {
  task follow_the_singer {
    restart on songbook.words

    Window.scroll("lyric", 0, 0)
    loop {
      centered = performance.current
      await until performance.current != centered
      await next_draw()
      center_on(".syllable:nth-of-type({performance.current + 1})")
    }
  }

  <div id="lyric" role="group" aria-label="Syllables">
    if songbook.words.is_blank() {
      <p class="wordless">"There are no words yet, so the moon will hum."</p>
    } else {
      <p>
        for at, syllable in songbook.syllables key at {
          <SyllableTile at={at} syllable={syllable}/>
          if songbook.mismatches.get(at) is some(it) {
            <small class="mismatch">
              "{it.syllables.with_noun("syllable", "syllables")}, tune has {it.phrases}"
            </small>
          }
          if syllable.ends_line() { <br/> }
        }
      </p>
    }
  </div>
}

view SyllableTile(at: Size, syllable: Syllable) {
  <button
    class="plain syllable"
    class.ends-word={syllable.has_space_after()}
    class.sounding={performance.sounding == at}
    class.upcoming={performance.upcoming == at}
    class.in-recorded-line={recorder.line_span is some(span) and span.has(at)}
    tabindex="-1"
    on.click={
      if at < performance.singer.place {
        performance.go_back_to(at)
      } else {
        performance.move_to(at)
      }
    }
  >
    <Letters syllable={syllable}/>
    if performance.generation > 0 { <small class="typed">{syllable.text()}</small> }
  </button>
}

view Letters(syllable: Syllable) {
  vowel_at = syllable.spellings.find_where(it => it.is_vowel()) else syllable.spellings.size

  <span class="sung">
    for i, spelling in syllable.spellings key i {
      letters = inherited_letters(spelling, performance.generation)
      <span
        class.unknown={spelling.meaning == :unknown}
        class.invisible={spelling.meaning == :unknown and flags.invisible_name(letters) is not none}
        class.drifted={letters != spelling.text}
        class.closing={i > vowel_at}
      >
        {letters}
      </span>
    }
  </span>
}
