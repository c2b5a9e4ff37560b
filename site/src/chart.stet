// The chart of spellings. Pressing one sings it.
import ./performance
import ./sounds { Sound }

pub view Chart() {
  <Tiles
    title="Vowels"
    hint="Press any sound to hear it"
    sounds={Sound.all.filter(it => it.is_vowel())}
  />
  <Tiles
    title="Consonants"
    hint="A hyphen splits a word: sleep-ing"
    sounds={Sound.all.filter(it => not it.is_vowel())}
  />
}

view Tiles(title: Str, hint: Str, sounds: [Sound]) {
  <div role="group" aria-label={title}>
    <header><h2>{title}</h2><small>{hint}</small></header>
    <div class="tiles">
      for sound in sounds { <Tile sound={sound}/> }
    </div>
  </div>
}

view Tile(sound: Sound) {
  [before, letters, after] =
    sound.example.split_in(ascii_set("[]")) else panic("an example has one pair of brackets")

  <button
    class="plain tile"
    aria-label="{sound.spelling} as in {before}{letters}{after}"
    on.click={performance.demonstrate(sound)}
  >
    <b>{sound.spelling}</b>
    <small>{before}<u>{letters}</u>{after}</small>
  </button>
}
