.stage { grid-area: stage; position: relative; background: var(--space); overflow: hidden }
canvas { position: absolute; inset: 0; width: 100%; height: 100%; touch-action: none }
.grab { cursor: grab }
.grab:active { cursor: grabbing }
.zoom { position: absolute; right: 0.25rem; bottom: 3.5rem }
.tip { position: absolute; inset: 1.25rem 1rem auto; color: var(--faint); font: italic 1.05rem / 1.3 var(--font-heading); text-align: center; pointer-events: none }

@media (max-width: 800px) and (orientation: portrait) {
  .stage { height: min(90vw, 55dvh) }
}
