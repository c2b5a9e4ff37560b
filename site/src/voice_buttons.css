.voices { display: grid; place-content: center; gap: 0.3rem; text-align: center }
.voices h2 { margin: 0; font-size: 1.1rem }
.voices button { border-radius: 1rem; color: var(--dim-ink) }
.voices [aria-pressed="true"] { color: var(--moonlight); background: var(--edge) }
