.orders { display: flex; flex-wrap: wrap; gap: 2px; margin: 0; padding: 2px; border: 0; box-shadow: none }
.orders :global([role="tab"]) { position: relative; min-height: 0; margin: 0; padding: 2px; border: 0; box-shadow: none }

.stamp {
  display: grid;
  place-items: center;
  min-width: 1.9rem;
  height: 1.9rem;
  border: 1px solid var(--rule);
  border-radius: 1rem;
  white-space: nowrap;
}

.stamp.wide { padding: 0 0.75rem }
.stamp.filled { border-color: color-mix(in srgb, var(--met) 45%, transparent); color: var(--met) }
.orders :global([aria-selected="true"]) .stamp { border-color: var(--gold); background: var(--gold); color: var(--space) }

.order { display: grid; gap: 0.2rem; padding-bottom: 0.7rem; border-bottom: 1px solid var(--rule) }
.from { color: var(--gold); font-size: 0.72rem; font-weight: 600; letter-spacing: 0.08em; text-transform: uppercase }
h2 { font: 1.65rem / 1.15 var(--font-heading) }
.request { color: var(--faint); font: italic 1rem / 1.3 var(--font-heading) }

.wishes { margin: 0.3rem 0 0; padding: 0; list-style: none }
.wishes li { display: flex; align-items: center; gap: 0.45rem; margin: 0; line-height: 1.6 }
.wishes li > :first-child { display: flex }
.wishes b { margin-left: auto; font-weight: 600; font-variant-numeric: tabular-nums }
.met > :not(.wanted) { color: var(--met) }
.missed > :not(.wanted) { color: var(--missed) }

.aside { display: flex; justify-content: space-between; align-items: baseline; color: var(--faint); font-size: 0.78rem }
.hint { padding: 0.5rem 0.7rem; border-radius: 8px; background: var(--raised); font-size: 0.85rem }
.link { font-size: inherit }

@media (max-width: 800px) {
  .orders { gap: 0 }
  .orders :global([role="tab"]) { padding: 4px 1px }
  .stamp { min-width: 1.75rem; height: 1.75rem }
  .stamp.wide { padding: 0 0.5rem; font-size: 0.8rem }
}

@media (max-width: 800px) and (orientation: portrait) {
  /* Every order is in view, in two rows. */
  .orders { display: grid; grid-template-columns: repeat(7, 1fr); padding: 0 }
  .orders :global([role="tab"]) { display: block; min-width: 0; padding: 3px }
  .orders :global([role="tab"]:last-child) { grid-column: span 2 }
  .stamp { height: 1.9rem }

  /* The card is tighter, to leave room for the moons and a slider. */
  .order { gap: 0; padding-bottom: 0.3rem }
  .from { line-height: 1.3 }
  h2 { font-size: 1.3rem }
  .request { font-size: 0.9rem; line-height: 1.2 }
  .wishes { margin-top: 0.15rem }
  .wishes li { line-height: 1.35 }
}
