.stage { grid-area: stage; position: relative; background: var(--space); overflow: hidden }
canvas { position: absolute; inset: 0; width: 100%; height: 100% }

@media (max-width: 800px) and (orientation: portrait) {
  .stage { height: min(90vw, 55dvh) }
}
