.moons { display: grid; grid-template-columns: repeat(5, 1fr); gap: 2px; margin: 0; padding: 0; border: 0 }
.moons legend { position: absolute; opacity: 0; pointer-events: none }

.moons label {
  position: relative;
  display: grid;
  grid-template-columns: 1fr;
  justify-items: center;
  gap: 0.2rem;
  padding: 0.4rem 0 0.25rem;
  border: 1px solid transparent;
  border-radius: 10px;
  color: var(--faint);
  font-size: 0.7rem;
}

.moons input { position: absolute; inset: 0; width: 100%; height: 100%; margin: 0; opacity: 0; cursor: pointer }
.moons canvas { width: 3rem; height: 3rem }
.moons label:hover { background: var(--raised) }
.moons label:has(:checked) { border-color: var(--gold); background: var(--raised); color: var(--ink) }
.moons label:has(:focus-visible) { outline: 2px solid var(--gold); outline-offset: 1px }

.layers { margin-top: -0.3rem; color: var(--faint); font-size: 0.82rem }
.layers ul { display: flex; gap: 0.8rem; margin: 0; padding: 0; list-style: none; color: var(--ink) }
.layers li { margin: 0 }

.slider { display: grid; grid-template-columns: 1fr auto; align-items: baseline }
.slider b { font-weight: 600 }
.slider input { grid-column: 1 / -1; width: 100%; height: 1.6rem; min-height: 0; margin: 0; accent-color: var(--gold) }

/* Tab brings a slider out from behind the buttons at the foot of the desk. */
.slider input { scroll-margin-bottom: 5.5rem }

.slider small { margin-top: -0.15rem; color: var(--faint); font-size: 0.72rem; line-height: 1.2 }
.slider small:last-child, .reading { text-align: right }
.reading { color: var(--gold); font-variant-numeric: tabular-nums }

/* On a phone, the sliders come straight after the moons. */
@media (max-width: 800px) and (orientation: portrait) {
  .moons label { gap: 0; padding: 0.2rem 0 0 }
  .moons canvas { width: 2.5rem; height: 2.5rem }
  .layers { order: 1; margin-top: 0.3rem }
}
