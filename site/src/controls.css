.controls { display: flex; flex-wrap: wrap; justify-content: center; gap: 0.5rem }

/* A button keeps its width when its label changes, so that its neighbors stay put. */
.controls > button { min-width: 8.75rem }
.recording { color: var(--night); background: var(--flag) }
.segmented { margin-left: auto }

@media (max-width: 50rem) {
  .controls > button { flex: 1 1 40% }
  .segmented { margin-left: 0 }
}
