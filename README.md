# Sing What I Type

Type a lullaby the way it sounds, play its melody, and the moon sings it, one syllable for each key.
The page builds the voice from a filtered buzz and hiss, and uses no recordings.

It's written in Stet, whose pages are experimental. It has been tried only in Chromium, and its
sound needs https or localhost. It has some [known limits](#known-limits).

    stet run --watch    # serves the page
    stet prove          # proves the claims
    stet test           # runs the tests, some of them in Chromium
    stet test --scripts # also listens to the built page
    stet release        # writes the site to site/dist

## How to use it

- **Listen** sings the open song. Three lullabies are included, and **My own** is blank.
- **Play** on the piano, or on the keys from A to '. A ★ marks the melody's next note. Overlap two
  keys, or slide between them, to carry one vowel across both, as a ☆ suggests. Backspace goes back
  a syllable, Escape starts over, and clicking a syllable goes to it. In the words, Escape only leaves
  them, so that the letter keys play. It moves and erases nothing, even if it's held down.
- **Touch the moon** to sing with one thumb. You set the pace, and it finds the notes.
- **Type** by the chart, whose tiles sing when they're pressed. A hyphen chooses where a word splits.
  **Respell** converts common English words, such as "love" to "luv". A word with no sound from the
  chart, such as "/" or "2.", is flagged, and takes no key and no note.
- **Turn the dial** to hear the song as a descendant would sing it. Each of twelve generations swaps
  one more pair of sounds. **Hand it down**, left to itself, turns it a notch for each line.
- **Record a tune** keeps the melody that you play, and **Save the sound** downloads a WAV file of
  up to ten minutes. Words and tunes are kept in your browser.
- **Record this line** replaces the melody of the underlined syllable's line, and of no other.
- **Fit note for note** deals the tune out afresh, after you've broken the lines differently.
- **Take back a note** as you record. Back one, Start over or a click on an earlier syllable erases the
  notes from that syllable on. A key that's still held sings on, but isn't recorded.
- **Bring back earlier words** returns what Restore last replaced, and **Bring back earlier tune**
  returns the tune before this one.

## Touch the moon to sing

Pressing the moon's face, with a finger or the mouse's main button, sings the underlined syllable on
the ★'s note, and the underline moves on. The syllable lasts until you let go, even if you drift off
the face. So tapping through a song sings each syllable once, in order, and begins each on the note
that Listen gives it. It never changes your words or your tune.

- If the syllable has more notes, as a ☆ shows, the moon goes through them in the tune's own time,
  and stays on the last. Letting go sooner skips the rest.
- In other ways the moon is a key. The piano shows its note, and the mouth, the voice and the dial
  work as usual. It takes over from Listen or Hand it down, hums if there are no words, and starts
  again after the last syllable. It has no key on the computer's keyboard.
- **An overlapping press never advances the lyric,** even on the moon. While a key is held, the moon
  carries that syllable's vowel through that syllable's notes. A key that's pressed while the moon is
  held bends the note, until it's let go or the moon moves to another. A second finger on the moon
  joins the first, and the syllable ends when both have gone.
- It does nothing if the song has no tune, or while something is being recorded. At all other times
  the page says "Touch the moon to sing", and the moon looks pressable under the mouse.
- A long press or quick taps on the face don't scroll, zoom, select or open a menu.

On a phone, the very first touch is silent until you let go (see Known limits).

## Each line keeps its melody

A line is a typed line that has a syllable, so one such as "* * *" counts as blank. A tune has lines
too: those of the words that it was recorded on, as far as you played. The included tunes have the
lines of their original words.

The first line of words is sung to the tune's first line, and so on. If the tune runs out of lines,
it goes round again. Notes that were overlapped on one syllable count as one.

- If a line has **more syllables** than its tune, the extra ones share its final pitch with the
  syllable that had it, and divide that pitch's time evenly. The line grows longer only where they
  would come less than a quarter of a second apart.
- If it has **fewer**, its last syllable carries the leftover notes on its vowel, and the line takes
  as long as before.
- Either way the lyric marks the line, as in "8 syllables, tune has 7".

Listen, Hand it down, the ★ and ☆, and Save the sound all follow this. Typing and Respell never change
the tune itself. With no words, the moon hums the whole tune.

**Lines go by position.** The page can't know whether you changed a line or just broke the lines
differently. So if you split, join, add or remove a line, those after it get other lines' melodies.
If you only moved the breaks, the way out is **Fit note for note**, which shows while a line is marked.
It deals out the tune's notes one to a syllable, going round if they run out, and cuts the tune's
lines where the words' lines end. Notes that are left over become one more line.

**Record this line** needs words and a tune. It records the underlined syllable's line from its first
syllable, and shows which line that is. It ends at the line's last syllable or with Done, and the
underline returns to the line's start. Start over, Back one and clicks can't leave the line. It
replaces that line's melody alone, even where the tune had been going round.

Both buttons replace the tune as any recording does, with Undo and the earlier tune, and neither can
be pressed during a recording.

A tune or earlier tune that was saved before tunes had lines is fitted note for note to its song's
saved words, once. An included tune gets its own lines instead. A saved tune that has a note for a
silent word keeps that note, and is fitted like any other.

## What a song keeps

When a recording, Fit note for note or Restore replaces a song's tune, the song keeps the tune that it
had. When Restore replaces its words, it keeps those too. They stay in your browser, through reloads.

- **Each song keeps just one earlier tune and one earlier set of words,** apart from each other. So a
  second recording pushes out the tune that the first replaced.
- A change that leaves the words or the tune as they were doesn't disturb what's kept for them. Typing
  and Respell keep nothing, and disturb nothing.
- Each button swaps the earlier version with the present one, so a second press goes back. It shows
  only while it would change something, and can't be pressed during a recording. Words that come
  back count as new words.
- Blank words and an empty tune are never kept. When they're replaced, even by these buttons, the
  earlier version stays as it was.

## What Respell changes

Respell changes only the words that it suggests, and leaves the rest exactly as typed. It never
changes a piece of a longer word just because that piece looks like English. Afterwards, nothing is
left to suggest.

Parts that are joined by hyphens, with no spaces, are one word. The first rule that fits applies:

1. If Respell knows the word without its hyphens, it gets its usual respelling, with no hyphens, and
   keeps its first capital. "Ba-by" becomes "Baybee".
2. If Respell knows every part as a word, each is respelled and the hyphens stay. "Hush" counts as a
   known word that needs no change, so "hush-a-bye" becomes "hush-u-bigh".
3. Any other hyphenated word, such as "be-ter" or "my-moon", is left to the parent. It stays as
   typed, and nothing is suggested for it.

A suggestion shows the whole word, as in "ba-by → baybee". A long dash, or a hyphen with a space
beside it, separates two words. A single quote at the end of a word, straight or curly, is no part of
the word and stays where it is.

## Known limits

REVIEWS.md has the steps for all but the last.

These can lose work:

- Any change to the words ends a recording, and what you've played so far replaces the tune. Ctrl+Z
  does it too, even outside the words, since it undoes typing. Undo or the earlier tune gets it back.
- A second try at a line pushes out the tune from before the first.
- Words that you type over aren't kept.
- Clicking in the words while a letter key is held types its repeats there.
- If words were entered in one go by an input method, Redo after Respell can garble them, and
  Respell's Undo then goes.

These don't:

- A phone allows no sound until your first touch on the page has ended. If that's on the moon or the
  piano, its syllable is sung briefly as you let go. Tapping a song's name first avoids it.
- Undoing a song's first tune during Hand it down throws the dial to its end.
- Pausing Hand it down at the last notch, and pressing it again, sends the dial back to "You".
- Hand it down overrules a turn of the dial at the next line.
- Respell misses a word in square brackets, or in quotes such as «love» or „love“.
- If the voice fails to download, the page stays silent until you reload, and blames Web Audio.
- In high contrast (forced colors), no syllable is underlined and no key shows as down.
- On a narrow phone, a wide touch on the moon's left edge can press the voice's button beside it.

## The rules that it keeps

"Proved" means for every input. Most of the proofs are about how the page works out an answer.
**The steps on either side are only tested, for every rule:** that your keys, touches and buttons ask
for the right thing in the open song, and that the answer is then drawn, sounded and saved. The last
column lists what else is only tested.

| Rule | Proved | Only tested |
|-|-|-|
| The syllables reproduce the typed words | Joined together, they are exactly what you typed. | That none are drawn for blank text. |
| Each key sings one syllable | No syllable is empty, has two vowels or has sounds from two words, and a hyphen counts as ending a word. If a word is split, each part has a vowel. If you typed any sound from the chart, every syllable has one, so punctuation and silent words take no key. If you typed none, there's at most one syllable. | Which side of a break a consonant, a quote or a silent word falls on, and that silent words change no line's count of syllables. |
| Unknown spellings are flagged | The text is read by the longest spellings that fit, with the rules for "y" and "r" below. Every other character is flagged, except plain punctuation. The editor's list has just the flagged ones. | The advice, and which are called invisible. |
| An overlapping note never advances the lyric | While a key is down, another press only changes the pitch. Any other press begins the next syllable, and letting go never moves the lyric. Only Start over, Back one, a click on a syllable, new words or another song, and a recording's start or end can make it jump. | That each jump goes to the right place, at the right time. |
| A closing consonant waits for the last key | A syllable's sounds come in order, as the dial has them. All that follows the vowel waits until the last key is released, and comes then. A word with no vowel is held on its first consonant that can be held, or else hummed. | |
| No control gets around those two | The voice and the mouth are told only what those two rules decided, and the chart can't sound while a key is down. A key can be let go only when a key or finger is reported to be up, by a tune, or by the first exception below. | That each sound is passed on once and in order, that the page doesn't forget a held key, and that a tune waits for you and lets go of only its own keys. |
| The moon finds the notes | If the song has a tune, every syllable has a note to begin on. When no key is down and no tune is sounding, the moon can begin only on the first note that the page looks up for the ★'s syllable. Moving on to a ☆ note can't begin or end a syllable. | That the right notes are looked up, for the underlined syllable, and match Listen. The note when it takes over from a tune. The ☆ notes and their timing. |
| The moon never changes the words or the tune | Pressing it can't save anything, except by ending a recording. | That it does nothing during a recording, and so never ends one. |
| Each line keeps its melody | Every syllable gets a note, and a line sings all its melody's notes in order, with extra syllables sharing the final pitch evenly. It takes its melody's time, unless a share would be under a quarter of a second. No line's words affect another's notes, while it stays in the same position. | Where the typed lines end, the marks, and that Listen, Hand it down, the stars and the saved sound use those notes. |
| Recording a line changes no other | If the song has a tune, the line gets its new melody and every other line keeps its own, even where the tune was going round. | That the right line is recorded, that no control leaves it, and when the recording ends. |
| Fit note for note loses nothing | It deals out all the tune's notes in order, one to a syllable, and goes round only as far as the words need. | When the button shows, and that an old tune is fitted once. |
| What was replaced can be brought back | A recording, Fit note for note or Restore keeps what it replaces, as "What a song keeps" says. Bringing it back is a swap that touches nothing else. An Undo that comes at once leaves the song just as it was. | When the buttons show and can be pressed, and an Undo that follows another change. |
| Typing and Respell leave the tune alone | New words change neither the tune nor the earlier versions. But during a recording they also end it, and it then replaces the tune as any recording does. | That they end a recording. |
| A note that's taken back isn't recorded | Taking back erases just the notes from that syllable on, and a key that's still held adds nothing afterwards. Only Back one, Start over and a click on a syllable can take notes back. | That the notes you play are written down, and that playing one erases no earlier note. |
| The dial swaps sounds gradually | At "You", nothing changes. Each notch exchanges just its own pair of sounds. Vowels stay vowels, consonants stay consonants, and no two sounds merge. A changed sound is shown in its own spelling, and the rest stay as typed. | |

Plain punctuation is a space, a tab, a line break, a hyphen, a long dash, or one of
`, . ; : ! ? … ' ‘ ’ " “ ” ( )`. Any other symbol, such as "/", "[" or an emoji, is flagged.

The two rules about keys have two exceptions:

- **Leaving the window counts as releasing your keys,** even if they're still down. The browser might
  never report their release, and the voice would drone on. Command does the same to the computer's
  keys, but not to the mouse or a finger.
- **Pressing a key or the moon while a tune plays stops the tune,** which releases its own key first.
  So you take over at the next syllable, and don't overlap its note.

The proofs about what a control can do assume Stet's model of a page, which is experimental. Only
working out a change to a song is proved never to crash.

The voice, the mouth, Listen, Respell, saving and the rest of recording are only tested. Save the
sound is proved to call a song too long just when the length that it works out is over ten minutes.

Where a touch lands is only tested, on emulated screens: that a key plays and presses no button, that
no notice covers one, and that a recording's buttons don't scroll the page. So is Escape in the words.

Held keys are tried against the stage's controls, the chart and the editor, in long drawn sessions.
Tapping the moon through three songs is compared with Listen.
Undo is tried on every pair of changes, in one tab and in two. What a song keeps is compared with a
model, in drawn sessions over two songs and two tabs, and so are drawn recordings, of a whole tune
and of one line.
Generated lyrics are split with and without their silent words, and compared.
Respelling is tried on generated lyrics, and on every known word with every placing of hyphens.

test/live_speaker.py listens to the built page in Chromium, and checks the pitch and the silences of
what it sends to the loudspeakers. It also taps, holds, drags and pinches the moon on an emulated
phone, and puts a 40 px touch on the edges of every key and of the buttons beside them. No real phone
has been tried. It needs Python 3, and as root it runs Chromium with no sandbox.
The voice's pitch, loudness and spectrum were measured, but nobody has yet judged it by ear.

## Choices where the brief is silent

The owner has accepted the ones about lines.

- Capitals don't matter. Spaces and punctuation stay with a neighboring syllable.
- A flagged spelling is silent. A "y" is flagged unless a vowel follows it, since in "baby" or "sky"
  it could mean either of two vowels.
- A flagged character is invisible if Unicode calls it white space, a control or "default ignorable",
  as it does a soft hyphen or a zero-width space. The editor lists it by its number, such as U+00AD.
- "Ar", "er" and "or" are each one vowel, unless a vowel follows. In "veree", the "r" is a consonant.
- To Respell, "--" is a long dash and a line break is a space. A single quote between letters is part
  of the word. Round brackets and the quotes `" “ ”` separate words, but neither they nor a single
  quote stop a hyphen from joining them, so "rock-'n'-roll" is one word. "Hush" is known by the first
  rule too, so "hu-sh" becomes "hush".
- A word that has a sound but no vowel still takes one key, and is held on a consonant or hummed, as
  in "shh" or "hmm". With no words at all, the moon hums.
- A silent word is one with no sound from the chart, even a lone "c" or "y". It's drawn with the
  syllable before it on its line, or else with that line's first. If its line has none, it's drawn
  with the syllable before, or else with the song's first. If silent words are all that you typed,
  they make one hummed syllable.
- The turn at the end of a vowel such as "igh" waits for the release too.
- After the last syllable the song starts again, as it does when its words change. A syllable that's
  held while the dial turns ends as it began.
- No button ends a syllable that you're holding. A tune waits until you let go, and another key stops
  it waiting. A recording starts with your next syllable, and keeps a held note up to **Done**.
- A recording also ends at the last syllable, or when you change the words or open another song. If
  another tab changes the words, it stays open, and goes back to the first syllable. That erases
  no notes, and a held one is kept up to then. But playing a syllable again records over it and all
  that followed, so click past the notes that you want to keep.
- A recording that ends with no notes leaves the old tune, and says nothing. The time that's spent
  taking a note back isn't recorded.
- A reload drops an unfinished recording, and the old tune stays.
- A key or the moon cuts short a sound from the chart.
- A syllable that's held on the moon keeps the notes that it began with, even if the words, the tune
  or the song change. If a recording starts meanwhile, they're sung but not recorded.
- Respell, Restore, Fit note for note and a recording each offer **Undo** for ten seconds. It puts back
  only the words or the tune that haven't changed since, in any tab, and goes early only if there are
  none. With them it puts back the earlier version that the change pushed out, so an undone recording
  isn't kept.
- Notices appear at the foot of the window. In a narrow one they go to its top, if there's little
  room below the piano and more above it. They never cover a key, so Undo takes a press of its own.
  If several don't fit, the newest shows, and the rest can be scrolled to.
- A wide touch that's centered on a key plays that key, and one that's centered on a button presses
  it. One that's in the gap between them goes to the nearer, and plays no key.
- Back one, Start over and Record this line never scroll the page. The lyric's own box may scroll.
- Restore can't be pressed during a recording.
- A pitch's time includes the breath after it. Extra syllables that follow a slur share only its last
  note. Each share is at least a quarter of a second, and at least half of it is sung.
- A vowel that carries leftover notes is held through the breaths between them. A pitch that it
  repeats is simply held, and gets no ☆.
- A recording has the lines of the words that its last note was played on, even if typing ends it.
- While a line is being recorded, a click on an earlier line takes back all its notes, as Start over
  does. A click on a later line goes as far as you've played.
- Recording a line writes out a tune that was going round, for as many lines as the words have. Lines
  that you add later go round that longer tune.
- If another tab changes the words, a line's recording keeps its position, and goes back to that
  line's first syllable. If the line has gone, keys aren't recorded, and **Done** keeps what you'd
  played for when it's back. If another tab undoes the only tune, every line gets the new melody.
- An old tune whose saved words are blank becomes one line.
- A tab that's still running the page from before tunes had lines can read your songs, but drops the
  lines when it saves. They're then fitted like any old tune.
- A recording shortens a pause to 1.2 seconds, and a note to ten.

## The code

It's all in site/src. Only the files in the last two rows have page state or views.

| Job | Files |
|-|-|
| The rules | sounds, spelling, syllables, singer, generations |
| The voice | shapes, gestures, tract, filters, voice, sound_file |
| Songs, and help with spelling | lines, tune, arrangement, songs, saved_song, revisions, recording, flags, respelling |
| The page's state | songbook, performance, playback, recorder, speaker |
| Its views | app, stage, moon, mouth, dial, lyric, piano, controls, notices, desk, editor, chart |

app.stet has the claims about every handler. moon.stet and piano.stet turn touches into presses.
keyboard.stet has the piano's layout, and steps.tests has the steps that page tests share.
line_by_line.tests and line_recording.tests try a tune's lines on the page, and phone.tests tries
what a finger lands on.

The page uses Stet's look, tabs, toasts, shortcuts and icons. It leaves extra/data_table, because the
chart is a set of buttons with no columns to sort, and tooltips, because every control is labeled.
The dial and the piano are drawn by hand, since Stet has no part for either.
