.help { width: min(36rem, 94vw); max-width: none; background: var(--panel) }
.help > * + * { margin-top: 0.75rem }
h2 { font: 1.65rem var(--font-heading); outline: 0 }
p { color: var(--ink) }
.fates { display: grid; grid-template-columns: auto 1fr; gap: 0.2rem 1rem }
.fates dt { color: var(--gold); font-size: inherit; font-weight: 600 }
.fates dd { margin: 0 }
