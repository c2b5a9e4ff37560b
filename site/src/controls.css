/* The buttons keep their widths when their labels change. */
.controls { display: grid; grid-template-columns: repeat(5, 1fr); gap: 0.5rem }

.recording { color: var(--night); background: var(--flag) }

@media (32rem < width < 51rem), (62rem < width < 79rem) {
  .controls { grid-template-columns: repeat(6, 1fr) }
  .controls button { grid-column: span 2 }
  .controls button:nth-child(-n + 2) { grid-column: span 3 }
}

@media (max-width: 32rem) {
  .controls { grid-template-columns: 1fr 1fr }
  .controls button:last-child { grid-column: span 2 }
}
