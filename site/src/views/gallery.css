.album { width: min(62rem, 94vw); max-width: none; background: var(--panel) }
header { display: flex; align-items: center; margin: 0 0 0.75rem }
h2 { font: 1.65rem var(--font-heading) }
.refused, .unreadable { margin-bottom: 0.75rem; color: var(--missed) }
.close { margin-left: auto }

ul { display: grid; grid-template-columns: repeat(auto-fill, minmax(min(13rem, 38vw), 1fr)); gap: 1rem; margin: 0; padding: 0; list-style: none; outline: 0 }
li { margin: 0 }
li button { display: grid; gap: 0.1rem; width: 100%; text-align: left; white-space: normal }
li canvas { width: 100%; margin-bottom: 0.3rem; border: 1px solid var(--rule); border-radius: 8px }
li button:hover canvas { border-color: var(--gold) }
li b { font: 1rem / 1.25 var(--font-heading) }
li small { color: var(--faint) }
.filled { color: var(--met) }

.framed { width: min(62rem, 96vw, (100dvh - 8rem) * 1.5); max-width: none; padding: 0; background: var(--panel) }
.framed canvas { display: block; width: 100%; margin: 0 }
.plate { display: none; margin: 0; padding: 0.75rem 0.75rem 0 }
.plate p { color: var(--ink); font-size: 0.95rem }
#launches p { margin-top: 0.25rem; color: var(--faint) }
.actions { display: flex; flex-wrap: wrap; gap: 0.5rem; margin: 0; padding: 0.75rem }

/* The picture's own small print can't be read at this size, so it's given again below. */
@media (max-width: 800px), (max-height: 500px) { .plate { display: block } }

@media (max-height: 500px) {
  .framed { width: min(62rem, 96vw) }
  .framed canvas { height: calc(100dvh - 13rem); object-fit: contain }
}
