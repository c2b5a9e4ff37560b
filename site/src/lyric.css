#lyric {
  flex: 1 1 0;
  display: grid;
  align-items: center;
  overflow-y: auto;
  font: clamp(1.15rem, 3.5vw, 1.6rem) / 1.2 var(--font-heading);
  text-align: center;
  mask-image: linear-gradient(transparent, black 0.75rem, black calc(100% - 1.5rem), transparent);
}

#lyric p { margin: 0; padding: 0.6rem 0 1.2rem }

/* The tiles set their own rows' height, so that a mark's row can be lower. */
#lyric p:not(.wordless) { line-height: 0.85 }

.wordless { color: var(--dim-ink); font-size: 1.2rem; font-style: italic }

.syllable {
  display: inline-block;
  margin: 0.12em 0.05em;
  padding: 0.08em 0.2em;
  border-radius: 0.3em;
  background: var(--veil);
  font: inherit;
  line-height: 1.2;
  outline: none;
  overflow-wrap: anywhere;
  transition: background-color 0.4s, color 0.4s;
}

.in-recorded-line { background: #5d52b8 }

.syllable.upcoming { box-shadow: inset 0 -3px var(--moonlight) }

.syllable.sounding {
  color: var(--night);
  background: var(--moonlight);
  transition: none;
}

.ends-word { margin-right: 0.5em }

/* The mark has a row of its own, close under its line, so it never pushes the words aside.
   As a block, it would make a long lyric several times slower to lay out. */
.mismatch {
  display: inline-block;
  width: 100%;
  vertical-align: top;
  color: var(--dim-ink);
  font: 0.75rem / 1.3 var(--font-sans);
}

/* The patch shows where a flagged character is, even if it has no width or ink. */
.unknown {
  padding: 0 0.12em;
  border-radius: 0.15em;
  color: var(--flag);
  background: rgb(255 110 110 / 0.3);
  text-decoration: underline wavy;
}

/* In a box of its own, a character such as a soft hyphen can't break its tile's line. */
.invisible { display: inline-block; height: 1.15em; vertical-align: top; white-space: pre }

.drifted { color: var(--drift) }
.typed { display: block; color: inherit; font-size: 0.8rem; text-align: center; opacity: 0.65 }
.sounding .drifted { color: #0b6353 }
.sounding .unknown { color: #a3202f }

/* These letters are waiting for the key to come up. An opacity would give each its own layer, which
   is far too slow for a syllable that has many silent words. */
.sounding .closing { -webkit-text-fill-color: color-mix(in srgb, currentColor 40%, transparent) }
