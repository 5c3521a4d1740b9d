.verdict { position: absolute; inset: 1.5rem 1rem auto; text-align: center; pointer-events: none }
.verdict p { animation: arrive 0.9s both; text-shadow: 0 0 12px var(--space) }
.outcome { color: var(--gold); font-size: 0.8rem; font-weight: 600; letter-spacing: 0.12em; text-transform: uppercase }
.outcome.filled { color: var(--met) }
.caption { font: clamp(1.1rem, 2.6vw, 2rem) / 1.25 var(--font-heading) }
.note { color: var(--gold); font: italic 1.05rem / 1.3 var(--font-heading) }
.see { position: absolute; bottom: 1rem; left: 50%; translate: -50% 0; border-color: var(--gold); color: var(--gold) }

@keyframes arrive { from { opacity: 0; translate: 0 0.5rem } }
@media (prefers-reduced-motion) { .verdict p { animation: none } }
@media (max-width: 800px) { .verdict { top: 0.6rem } }
