h3 { font: 600 0.72rem var(--font-sans); letter-spacing: 0.08em; text-transform: uppercase; color: var(--faint) }
ul { margin: 0.3rem 0 0; padding: 0; list-style: none }
li { display: grid; grid-template-columns: 5rem 1fr 2.2rem; align-items: center; margin: 0; line-height: 1.65 }
li.none { color: var(--faint) }
b { font-weight: 600; font-variant-numeric: tabular-nums; text-align: right }
small { color: var(--faint); font-size: 0.78rem; font-variant-numeric: tabular-nums; text-align: right }

/* Two more columns say how many rocks came from each moon. */
.two-moons :is(header, li) { display: grid; grid-template-columns: 5rem 1fr 2.1rem 2.1rem 2.4rem; align-items: center }
.two-moons h3 { grid-column: span 2 }

.bar { display: flex; height: 0.6rem; overflow: hidden; border-radius: 3px; background: var(--raised) }
.bar:focus-visible { outline: 2px solid var(--gold); outline-offset: 2px }
.fill-ice { background: var(--ice) }
.fill-sulfur { background: var(--sulfur) }
.fill-clay { background: var(--clay) }
.fill-iron { background: var(--iron) }
