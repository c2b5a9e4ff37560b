# Sing What I Type

This is a web page on which a parent types a lullaby the way it sounds, and plays its melody. A
drawn moon sings it, one syllable for each key. A dial then shows how the song might change as it's
handed down the generations. The voice is built from a filtered buzz and hiss, with no recordings.

It's written in Stet, whose pages are experimental. It has been tried only in Chromium, and its
sound needs https or localhost.

[Start here](#start-here), and then see [what is proved](#what-is-proved-and-what-is-only-tested).
The rest is for reference: [the rules](#the-rules), [known limits](#known-limits) and
[the code](#the-code).

## Start here

Run this in the project's folder, and open <http://127.0.0.1:8080>.

    stet run --watch

Three lullabies are included, and **Listen** sings the one that's open. To make your own:

1. Choose **My own**, and type these words. They're "good night, my moon", spelled by the chart
   that's under the field.

       guud night
       migh moon

   The page says "4 syllables, all on the chart."
2. Press **Record a tune**, and then G, D, S and A on your keyboard, letting go of each before the
   next. Each key sings a syllable, and after the last the page says "Your tune is recorded."
3. Press **Listen**. The moon sings your words to your tune, and your browser keeps them both.

From there, you can touch the moon to sing with one thumb, turn the dial to hear a descendant's
version, or press **Save the sound** to download it.

## What is proved, and what is only tested

"Proved" means true for every input. Most of the proofs are about how the page works out an answer.
**For every rule, the steps on either side are only tested:** that your keys, touches and buttons
ask for the right thing in the open song, and that the answer is then drawn, sounded and saved.

These are proved:

- **Joined together, the syllables are exactly what you typed.** No syllable is empty, or has two
  vowels or sounds from two words. A hyphen counts as ending a word, and each part of a split word
  has a vowel. If there are several syllables, each has a sound. Which side of a break a consonant,
  a quote or a silent word falls on is only tested.
- **Unknown spellings are flagged.** The text is read by the longest spellings that fit, every other
  character but plain punctuation is flagged, and the editor's list has just those. The advice, and
  which are called invisible, are only tested.
- **An overlapping note never advances the lyric.** It only changes the pitch, and any other press
  begins the next syllable. Only Start over, Back one, a click on a syllable, new words, another
  song and a recording's start or end make the lyric jump. Where it lands is only tested.
- **A closing consonant waits for the last key.** A syllable's sounds come in order, and all that
  follows its vowel comes when the last key is released.
- **No control gets around those two rules.** The voice and the mouth are told only what the rules
  decided, and the chart can't sound while a key is down. Your key can be let go only when a key or
  finger is reported to be up, when you leave the window, or by Command. It's only tested that each
  sound is passed on once and in order, that a held key isn't forgotten, and that a tune waits for you.
- **The moon finds the notes.** If there's a tune, every syllable has a note. When nothing else is
  sounding, the moon begins on the first note that's looked up for the ★'s syllable. Moving to a ☆
  can't begin or end a syllable, and pressing the moon saves nothing, except by ending a recording.
  It's only tested that its notes and timing match Listen, and that it does nothing during a recording.
- **Each line keeps its melody.** It sings all its melody's notes in order, and extra syllables share
  the final pitch evenly. It takes its melody's time, unless a share would be under a quarter of a
  second. Other lines' words don't affect it while it keeps its position. Where the typed lines end,
  their marks, and that Listen, the stars and the saved sound use those notes are only tested.
- **Recording a line changes no other line of a tune,** and Fit note for note deals out every note
  in order. That the right line is recorded, and that no control leaves it, is only tested.
- **A note that's taken back isn't recorded,** even if its key is still held. Only Back one, Start
  over and a click on a syllable take notes back, and they erase just those from that syllable on.
  Writing down the notes that you play is only tested.
- **What a recording, Fit note for note or Restore last replaced can be brought back,** unless it
  was blank, by a swap that touches nothing else. An Undo that comes at once leaves the song just as
  it was. New words change neither the tune nor the earlier versions, except by ending a recording.
  An Undo that follows another change is only tested.
- **The dial swaps sounds gradually.** "You" changes nothing, and each notch exchanges just its own
  pair. Vowels stay vowels, no two sounds merge, and a changed sound is shown in its own spelling.
- **A song is too long to save** just when the length that's worked out for it is over ten minutes.

The proofs about controls assume Stet's experimental model of a page. Only working out a change to a
song is proved never to crash.

Everything else is only tested, including the voice, the mouth, Listen, Respell, storage, when each
button can be pressed, and where a touch lands. Touch is emulated, and no real phone has been tried.
The voice's pitch, loudness and spectrum are measured, but nobody has yet judged it by ear.

## The rules

### Spelling and syllables

- Words are spelled by the chart, whose tiles sing when they're pressed. Capitals don't matter, and
  a hyphen chooses where a word splits.
- "Ar", "er" and "or" are each one vowel, unless a vowel follows, as in "veree". A "y" is flagged
  unless a vowel follows it, since in "baby" or "sky" it could mean either of two vowels.
- Plain punctuation stays with a neighboring syllable. It's a space, a tab, a line break, a hyphen,
  a long dash, or one of `, . ; : ! ? … ' ‘ ’ " “ ” ( )`.
- Anything else, such as "/", "[" or an emoji, is flagged and silent. If Unicode calls it white
  space, a control or "default ignorable", it's listed as invisible, by a number such as U+00AD.
- A word with a sound but no vowel, such as "shh" or "hmm", takes one key. It's held on its first
  consonant that can be held, or else hummed.
- A silent word has no sound from the chart, as with "/", "2." or a lone "c" or "y". It takes no key
  and no note. It's drawn with the syllable before it on its line, or else with that line's first.
  If its line has none, it's drawn with the syllable before, or else with the song's first. If
  silent words are all that you typed, they make one hummed syllable.
- With no words, no syllables are drawn, and the moon hums. Listen then hums the whole tune.

### Respell

**Respell** converts common English words, such as "love" to "luv". It changes only the words that
it suggests, and never a piece of a longer word. Afterwards, nothing is left to suggest.

Parts that are joined by hyphens, with no spaces, are one word, and a suggestion shows it whole.
"Hush" counts as a known word that needs no change. The first rule that fits applies:

1. If Respell knows the word without its hyphens, it gets its usual respelling, with no hyphens, and
   keeps its first capital. "Ba-by" becomes "Baybee", and "hu-sh" becomes "hush".
2. If Respell knows every part as a word, each is respelled and the hyphens stay, so "hush-a-bye"
   becomes "hush-u-bigh".
3. Any other hyphenated word, such as "be-ter" or "my-moon", stays as typed, with no suggestion.

A line break counts as a space. A long dash, "--" or a hyphen with a space beside it separates two
words. So do round brackets and the quotes `" “ ”`, but neither they nor a single quote stop a hyphen
from joining, so "rock-'n'-roll" is one word. A single quote, straight or curly, is part of a word
only between its letters. Elsewhere it stays where it is.

### Playing

- Play on the piano, or on the keys from A to '. A ★ marks the melody's next note. Overlap two keys,
  or slide between them, to carry one vowel across both, as a ☆ suggests.
- The turn at the end of a vowel such as "igh" waits for the release, as a closing consonant does.
- **Back one** (Backspace) goes back a syllable, **Start over** (Escape) goes to the first, and a
  click on a syllable goes to it. The song also starts again after its last syllable, and when its
  words change.
- In the words, Escape only leaves them, so that the letter keys play. It moves and erases nothing,
  even if it's held down.
- No button ends a syllable that you're holding. If the dial turns meanwhile, it ends as it began.
- Leaving the window counts as releasing your keys, since the browser might never report their
  release. Command does the same to the computer's keys, but not to the mouse or a finger.
- A key cuts short a sound from the chart.

### Listening, the dial and the saved sound

- **Listen** sings from the underlined syllable to the end.
- The dial has twelve generations, and each swaps one more pair of sounds. **Hand it down** begins at
  the dial's generation, turns it a notch for each line, and stops after the last generation's line.
- A tune waits until you let go of a syllable. Another key, or a slide to one, stops it waiting.
- Pressing a key while a tune plays stops the tune, which releases its own key first, so you take
  over at the next syllable. The chart stops it too, and Listen takes over from Hand it down.
- **Save the sound** downloads a WAV file of up to ten minutes, in the chosen voice and as the dial
  has it.

### The moon

Pressing the moon's face, with a finger or the mouse's main button, sings the underlined syllable on
the ★'s note, and the underline moves on. The syllable lasts until you let go, even if you drift off
the face. So tapping through a song begins each syllable on the note that Listen gives it. It never
changes your words or your tune.

- If the syllable has more notes, as a ☆ shows, the moon goes through them in the tune's own time,
  and stays on the last. Letting go sooner skips the rest. It keeps the notes that it began with,
  even if the words, the tune or the song change.
- In other ways the moon is a key, and the rules above apply to it. The piano shows its note. It has
  no key on the computer's keyboard.
- While a key is held, the moon carries that syllable's vowel through that syllable's notes. A key
  that's pressed while the moon is held bends the note, until it's let go or the moon moves to
  another. A second finger on the moon joins the first, and the syllable ends when both have gone.
- It does nothing if the song has no tune, or during a recording. At all other times the page says
  "Touch the moon to sing", and the moon looks pressable under the mouse.

### Lines and their melodies

A line is a typed line that has a syllable, so one such as "* * *" counts as blank. A tune has lines
too: those of the words that its last note was recorded on, as far as you played. The included tunes
have the lines of their original words.

The first line of words is sung to the tune's first line, and so on. If the tune runs out of lines,
it goes round again. Notes that were overlapped on one syllable count as one. Listen, Hand it down,
the stars and the saved sound all follow these rules, and new words never change the tune itself.

- If a line has **more syllables** than its melody, the extra ones share its final pitch with the
  syllable that had it. They divide that pitch's time evenly, with the breath after it. The line
  grows only to give each a quarter of a second, and at least half of each share is sung.
- If it has **fewer**, its last syllable carries the leftover notes on its vowel, through the breaths
  between them, and the line takes as long as before. A repeated pitch is held, and gets no ☆.
- Either way the lyric marks the line, as in "8 syllables, tune has 7".

Lines go by position. So if you split, join, add or remove a line, those after it get other lines'
melodies. If you only moved the breaks, press **Fit note for note**, which shows while a line is
marked. It deals out the tune's notes one to a syllable, going round if they run out, and cuts the
tune's lines where the words' lines end. Notes that are left over become one more line.

### Recording

**Record a tune** needs words, and replaces the whole tune. **Record this line** needs a tune too,
and replaces only the melody of the underlined syllable's line, which it highlights. Each starts
from its first syllable with your next press, and the underline returns there when it ends.

- **Ending.** A recording ends at its last syllable, with **Done**, or when you change the words or
  open another song. One with no notes leaves the old tune, and says nothing. A reload drops an
  unfinished one, and the old tune stays.
- **Held notes.** A syllable that's held as it starts, on a key or the moon, is sung but not
  recorded. One that's held as it ends is recorded up to then.
- **Timing.** A pause is shortened to 1.2 seconds, and a note to ten.
- **Taking back.** Back one, Start over or a click on an earlier syllable erases the notes from that
  syllable on. A key that's still held sings on, but neither it nor the time spent is recorded. A
  click on a later syllable goes only as far as you've played.
- **One line.** Nothing leaves the line, and a click on an earlier line takes back all its notes. A
  tune that was going round is written out for as many lines as the words have, and lines that you
  add later go round that longer tune.
- **Other buttons.** Listen, Hand it down, Record this line, Save the sound, Fit note for note,
  Restore and the two Bring back buttons can't be pressed meanwhile.
- **Another tab.** If it changes the words, the recording stays open, and goes back to its first
  syllable. That erases no notes, and a held one is kept up to then. But playing a syllable again
  records over it and all that followed, so click past those that you want to keep. A line's
  recording keeps its position. If that line has gone, keys aren't recorded, and Done keeps what
  you'd played for when it's back. If the other tab undoes the only tune, every line gets the new
  melody.

### What a song keeps, and Undo

Your browser keeps each song's words, tune and earlier versions, and which song was open. The dial
and the voice stay as you change songs, but not through a reload. **Restore the original** puts back
an included song's words and tune.

- **Each song keeps just one earlier tune and one earlier set of words,** apart from each other. It
  keeps the tune that a recording, Fit note for note or Restore replaces, and the words that Restore
  replaces. So a second recording pushes out the tune that the first replaced.
- Typing and Respell keep nothing, and blank words and an empty tune are never kept. The earlier
  version then stays, as it does when a change leaves the words or the tune as they were.
- **Bring back earlier words** and **Bring back earlier tune** each swap the earlier version with
  the present one, so a second press goes back. Each shows only while it would change something.
  Words that come back count as new words.
- Respell, Restore, Fit note for note and a recording each offer **Undo** for ten seconds. It puts back
  only the words or the tune that haven't changed since, in any tab, and goes early only if there are
  none. With them it puts back the earlier version that the change pushed out, so an undone recording
  isn't kept.

### Songs saved by an older page

- A tune or earlier tune that was saved without lines is fitted note for note to its song's saved
  words, once. If those are blank, it becomes one line. An included tune gets its own lines instead.
- A tab that's still running such a page can read your songs, but drops the lines when it saves.
  They're then fitted in the same way.
- A saved tune that has a note for a silent word keeps that note, and is sung like any other.

### Touch and small screens

- A wide touch that's centered on a key plays that key, and one that's centered on a button presses
  it. One that's in the gap between them goes to the nearer, and plays no key.
- A long press or quick taps on the moon's face don't scroll, zoom, select or open a menu.
- Back one, Start over and Record this line never scroll the page. The lyric's own box may scroll.
- Notices appear at the foot of the window. In a narrow one they go to its top, if there's little
  room below the piano and more above it. They never cover a key, so Undo takes a press of its own.
  If several don't fit, the newest shows, and the rest can be scrolled to.

## Known limits

These can lose work:

- Any change to the words ends a recording, and what you've played so far replaces the tune. Ctrl+Z
  does it too, even outside the words, since it undoes typing. Undo or the earlier tune gets it back.
- If you record a line twice, Bring back earlier tune can't reach the tune from before the first try.
- Words that you type over aren't kept. Select them all, type a letter and reload, and they're gone.
- Clicking in the words while a letter key is held types its repeats there.
- If words were entered in one go by an input method and then respelled, the browser's Redo
  (Ctrl+Shift+Z) can add copies of the old words to them. Respell's Undo then goes.

These don't:

- A phone allows no sound until your first touch on the page has ended. If that's on the moon or the
  piano, its syllable is sung briefly as you let go. Tapping a song's name first avoids it.
- If you undo a song's first recording while Hand it down is playing, the dial jumps to its last notch.
- If you pause Hand it down at the last notch and press it again, the dial goes back to "You", even
  in the middle of a line.
- If you turn the dial during Hand it down, the next line ignores that, and turns it to its own notch.
- Respell misses a word in square brackets, or in quotes such as «love» or „love“.
- If the voice fails to download, the page stays silent until you reload, and blames Web Audio.
- In high contrast (forced colors), no syllable is underlined and no key shows as down.
- On a narrow phone, a wide touch on the moon's left edge can press the voice's button beside it.

## The code

    stet prove          # proves the claims
    stet test           # runs the tests, some of them in Chromium
    stet test --scripts # also listens to the built page, and touches it
    stet release        # writes the site to site/dist

The program is in site/src. Only the files in the last three rows use the page's state or have
views, and app.stet has the claims about every handler.

| Job | Files |
|-|-|
| Words | sounds, spelling, flags, respelling, syllables, lines, generations |
| Playing | keyboard, singer, hints |
| The voice | shapes, gestures, tract, filters, voice, sound_file |
| Tunes and songs | tune, arrangement, recording, recording_scope, songs, revisions, saved_song |
| The page's state | songbook, performance, playback, recorder, speaker, focus |
| The stage's views | stage, moon, mouth, dial, voice_buttons, lyric, rewind, piano, controls |
| The other views | app, notices, desk, editor, chart |

Most tests are beside the file that they try. Page tests that cross several files are named for
their subject: stars, silent_words, line_by_line, line_recording, drawn_recordings, undo,
earlier_versions and phone. They share the helpers in steps.tests and changes.tests. Held keys,
recordings and earlier versions are each compared with a model, in sessions drawn at random.

In test/, live_speaker.py checks the pitch and the silences of what the built page sends to the
loudspeakers, and phone_touches.py taps, holds, drags and pinches it on an emulated phone. Both need
Python 3, and drive the page through chromium.py, which as root runs Chromium with no sandbox.

The page uses Stet's look, tabs, toasts, shortcuts and icons. It leaves extra/data_table, because the
chart is a set of buttons with no columns to sort, and tooltips, because every control is labeled.
The dial and the piano are drawn by hand, since Stet has no part for either.
