/* The columns are fixed, so that the dial doesn't shift under a finger as its caption changes. */
.sky {
  flex: 1.25 1 0;
  display: grid;
  grid-template: minmax(0, 1fr) / 10rem minmax(0, 1fr) 10rem;
  min-height: 13rem;
}

.hints { display: flex; flex-wrap: wrap; align-items: center; justify-content: center; gap: 0.2rem }
.hints div { display: flex; flex-wrap: wrap; justify-content: center }
.hints p { flex: 1 1 20rem; margin: 0; color: var(--dim-ink); font-size: 0.9rem }

@media (max-width: 44rem) {
  .sky { flex-grow: 0; grid-template-columns: 4rem minmax(0, 1fr) 8rem; min-height: 12rem }
  .hints p { text-align: center; text-wrap: balance }
}
