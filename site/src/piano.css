.piano {
  position: relative;
  flex: 0 0 clamp(8rem, 19dvh, 12rem);
  cursor: pointer;
  touch-action: none;
  user-select: none;
  -webkit-user-select: none;
  -webkit-tap-highlight-color: transparent;
}

.key {
  position: absolute;
  display: flex;
  flex-direction: column;
  align-items: center;
  justify-content: end;
  padding-bottom: 0.55rem;
  border: 1.5px solid var(--night);
  border-radius: 0.25rem 0.25rem 0.7rem 0.7rem;
  line-height: 1.15;
  box-shadow: inset 0 -5px rgb(0 0 0 / 0.14);
  transition: background-color 0.25s;
}

.key small { color: inherit; font: italic 0.85rem var(--font-heading) }
.white { color: #4a4570; background: #f3eee4 }
.black { z-index: 1; color: var(--dim-ink); background: #23224a; font-size: 0.85rem }

.key.down {
  color: var(--night);
  background: var(--moonlight);
  box-shadow: 0 0 1.5rem rgb(246 213 138 / 0.5);
  transition: none;
}

/* A hollow star marks a note that the same vowel is carried to. */
.due::before, .carried::before { color: #c0750b; font-size: 1.25rem; line-height: 1 }
.carried::before { content: "☆" }
.due::before { content: "★" }

/* A phone has no letter keys to point to. */
@media (hover: none) {
  .key b { display: none }
}
