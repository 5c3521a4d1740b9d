.desk {
  grid-area: desk;
  display: flex;
  flex-direction: column;
  gap: 0.8rem;
  padding: 1rem 1.25rem 0;
  overflow-y: auto;
  border-right: 1px solid var(--rule);
}

.sent { color: var(--faint); font-size: 0.82rem }

/* The buttons stay in reach, however short the window is. */
footer {
  position: sticky;
  bottom: 0;
  display: flex;
  flex-wrap: wrap;
  gap: 0.5rem;
  margin-top: auto;
  padding: 0.6rem 0 1rem;
  background: var(--panel);
}

/* A label never wraps. If a font is too wide for one row, a button goes on to the next. */
footer button { flex: auto; min-height: 2.75rem; padding: 0 0.25rem; font-size: 0.95rem; line-height: 1.1; white-space: nowrap }

/* The desk is at its narrowest on a small phone's side. */
@media (max-width: 700px) and (orientation: landscape) {
  .desk { padding-inline: 0.6rem }
  footer { gap: 0.3rem }
  footer button { font-size: clamp(0.8rem, 2.2vw, 0.95rem) }
}

@media (max-width: 800px) and (orientation: portrait) {
  .desk { gap: 0.4rem; padding: 0.5rem 1rem 0; overflow: visible; border: 0 }
  footer { order: 2; padding: 0.3rem 0 0.5rem }
}
