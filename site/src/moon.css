svg { width: 100%; height: 100%; min-height: 0; overflow: visible; pointer-events: none }

.face { pointer-events: auto }

.star { fill: var(--moonlight); opacity: 0.3; transition: opacity 1.5s }
.star.lit { opacity: 1; transition-duration: 0.1s }
.glow { opacity: 0.35; transition: opacity 0.8s }
.glow.bright { opacity: 1; transition-duration: 0.2s }

@media (prefers-reduced-motion: no-preference) {
  .swaying { transition: rotate 0.6s, translate 0.3s }
}

@media (prefers-reduced-motion: reduce) {
  .swaying { rotate: none !important }
}

/* On a narrow stage, the stars would fall on the controls beside the moon. */
@media (max-width: 76rem) {
  .star { display: none }
}
