/* The invitation's row is always there, so that the face stays put as it comes and goes. */
.moon {
  display: grid;
  grid-template: minmax(0, 1fr) 1.2rem / minmax(0, 1fr);
  text-align: center;
  user-select: none;
  -webkit-user-select: none;
  -webkit-touch-callout: none;
  -webkit-tap-highlight-color: transparent;
}

/* Where it needs a second line, the moon is small enough to leave room above. */
p { align-self: end; margin: 0; color: var(--moonlight); font-size: 0.85rem; line-height: 1.2 }

svg { width: 100%; height: 100%; min-height: 0; overflow: visible; pointer-events: none }

/* Only the face takes a touch. Not every browser heeds touch-action on a part of a drawing. */
.face { pointer-events: auto }
.face, svg { touch-action: none }
.pressable .face { cursor: pointer }

.star { fill: var(--moonlight); opacity: 0.3; transition: opacity 1.5s }
.star.lit { opacity: 1; transition-duration: 0.1s }
.glow { opacity: 0.35; transition: opacity 0.8s }
.glow.bright { opacity: 1; transition-duration: 0.2s }

@media (hover: hover) {
  .pressable .face:hover { filter: brightness(1.06) drop-shadow(0 0 10px var(--moonlight)) }
}

@media (prefers-reduced-motion: no-preference) {
  .swaying { transition: rotate 0.6s, translate 0.3s }
}

@media (prefers-reduced-motion: reduce) {
  .swaying { rotate: none !important }
}

/* On a narrow stage, the stars would fall on the controls beside the moon. */
@media (max-width: 76rem) {
  .star { display: none }
}
