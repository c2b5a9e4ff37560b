main {
  display: grid;
  grid-template: "title stage" auto "desk stage" 1fr / 25rem minmax(0, 1fr);
  gap: 0.75rem 2rem;
  max-width: 90rem;
  margin: 0 auto;
  padding: 1.25rem 1.5rem;
  color: inherit;
  background: none;
  overflow-x: clip;
}

header { grid-area: title }
header p { margin: 0; color: var(--dim-ink) }
h1 { margin: 0; color: var(--moonlight); font-size: 2rem; font-style: italic }

.desk {
  grid-area: desk;
  display: flex;
  flex-direction: column;
  gap: 0.6rem;
  padding: 0.75rem 1rem 1rem;
  border: 1px solid var(--edge);
  border-radius: 1rem;
  background: var(--veil);
}

#stage {
  grid-area: stage;
  position: sticky;
  top: 1.25rem;
  display: flex;
  flex-direction: column;
  gap: 0.5rem;
  height: clamp(36rem, 100dvh - 2.5rem, 60rem);
  outline: none;

  /* Otherwise the browser scrolls the page to follow a hint or a lyric that changes size. */
  overflow-anchor: none;
}

@media (max-width: 62rem) {
  main { grid-template: "title" "stage" "desk" / minmax(0, 1fr); padding: 0.75rem }
  header { text-align: center }
  h1 { font-size: 1.6rem }
  #stage { position: static; height: clamp(40rem, 100svh - 6rem, 48rem) }
}

/* A phone has a third row of buttons, which mustn't take its room from the lyric. */
@media (max-width: 32rem) {
  #stage { height: clamp(42.5rem, 100svh - 3.5rem, 50.5rem) }
}
