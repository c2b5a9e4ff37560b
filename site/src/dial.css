.dial {
  display: flex;
  flex-direction: column;
  align-items: center;
  justify-content: center;
  gap: 0.2rem;
  text-align: center;
}

h2 { display: grid; place-items: center; height: 2.2em; margin: 0; font-size: 1.1rem; line-height: 1.1 }
small, .swap { color: var(--dim-ink); font-size: 0.85rem }
.swap { margin: 0; white-space: nowrap }
.swap b { color: var(--drift) }

svg { width: 8rem; border-radius: 50%; cursor: grab; touch-action: none; user-select: none }
.notch { fill: var(--edge) }
.notch.passed { fill: var(--drift) }
.knob { transition: rotate 0.15s }
.knob path { stroke: var(--drift); stroke-width: 5; stroke-linecap: round }

@media (max-width: 44rem) {
  h2 { font-size: 0.95rem }
  .swap { font-size: 0.7rem }
  svg { width: 6rem }
}
