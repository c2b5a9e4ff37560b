textarea {
  min-height: 7rem;
  max-height: 16rem;
  font: 1.05rem / 1.4 var(--font-heading);
  background: rgb(0 0 0 / 0.25);
}

.words { position: relative }

/* While the field has the focus, the letter keys type and don't play. */
.way-out { position: absolute; top: 0.1rem; right: 0; color: var(--moonlight); visibility: hidden }
label:focus-within + .way-out { visibility: visible }

.earlier { display: flex; flex-wrap: wrap; gap: 0.4rem }
.earlier:empty { display: none }

.verdict { color: var(--dim-ink); font-size: 0.85rem }
.flags { display: grid; gap: 0.25rem; margin: 0; padding: 0; list-style: none; color: var(--flag) }

.flags b {
  display: inline-block;
  min-width: 1.5em;
  border-radius: 0.3em;
  text-align: center;
  color: var(--night);
  background: var(--flag);
}

.restore { justify-self: start; font-size: 0.85rem }
.suggestion { display: flex; align-items: center; gap: 0.5rem }
.suggestion p { flex: 1; color: var(--drift); font-size: 0.85rem }
