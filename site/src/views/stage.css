.stage { grid-area: stage; position: relative; background: var(--space); overflow: hidden }
canvas { position: absolute; inset: 0; width: 100%; height: 100%; touch-action: none }
canvas:focus-visible { outline: 2px solid var(--gold); outline-offset: -2px }
.grab { cursor: grab }
.grab:active { cursor: grabbing }
.zoom { position: absolute; right: 0.25rem; bottom: 3.5rem }
.tip { position: absolute; inset: 1.25rem 1rem auto; color: var(--faint); font: italic 1.05rem / 1.3 var(--font-heading); text-align: center; pointer-events: none }
.counts { position: absolute; inset: auto 1rem 1rem; font-variant-numeric: tabular-nums; text-align: center; text-shadow: 0 0 6px var(--space); pointer-events: none }

@media (max-width: 800px) and (orientation: portrait) {
  /* The sky stays in view while the controls scroll under it. */
  .stage { position: sticky; top: 0; z-index: 1; height: min(84vw, 42dvh); border-bottom: 1px solid var(--rule) }
  .stage.aiming { height: min(84vw, 30dvh) }
  .tip { inset: 0.3rem 0.5rem auto; font-size: 0.85rem; line-height: 1.15 }
  .zoom { bottom: 2.75rem }
  .stage:has(.counts) { height: calc(min(84vw, 30dvh) + 1.25rem) }
}

/* A phone's sky is too small to write its counts over, so they get a strip below it. */
@media (max-width: 800px), (max-height: 500px) {
  .stage:has(.counts) canvas { height: calc(100% - 1.25rem) }
  .counts { inset: auto 0 0; font-size: 0.8rem; line-height: 1.25rem }
}

/* On a phone's side, the sentence would cover the first moon's rocks. */
@media (max-height: 500px) { .stage:has(.counts) .tip { display: none } }
