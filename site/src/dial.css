.dial { display: grid; justify-items: center; align-content: center; gap: 0.2rem; text-align: center }

h2 { margin: 0 0 0.3rem; font-size: 1.05rem; white-space: nowrap }
small, .swap { color: var(--dim-ink); font-size: 0.85rem }
.swap b { color: var(--drift) }

svg { width: 8.5rem; border-radius: 50%; cursor: grab; touch-action: none; user-select: none }
.notch { fill: var(--edge) }
.notch.passed { fill: var(--drift) }
.knob { transition: rotate 0.15s }
.knob path { stroke: var(--drift); stroke-width: 5; stroke-linecap: round }

@media (max-width: 44rem) {
  h2 { font-size: 0.9rem }
  svg { width: 6rem }
}
