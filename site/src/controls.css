/* The buttons keep their widths when their labels change. */
.controls { display: grid; grid-template-columns: repeat(4, 1fr); gap: 0.5rem }

.recording { color: var(--night); background: var(--flag) }

@media (max-width: 44rem), (62rem < width < 70rem) {
  .controls { grid-template-columns: 1fr 1fr }
}
