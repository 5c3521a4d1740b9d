.desk {
  grid-area: desk;
  display: flex;
  flex-direction: column;
  gap: 0.8rem;
  padding: 1rem 1.25rem 0;
  overflow-y: auto;
  border-right: 1px solid var(--rule);
}

.sent { color: var(--faint); font-size: 0.82rem }

/* The buttons stay in reach, however short the window is. */
footer {
  position: sticky;
  bottom: 0;
  display: flex;
  gap: 0.5rem;
  margin-top: auto;
  padding: 0.6rem 0 1rem;
  background: var(--panel);
}

footer button { flex: auto; min-height: 2.75rem; padding: 0 0.6rem; font-size: 0.95rem; line-height: 1.1; white-space: normal }

@media (max-width: 800px) and (orientation: portrait) {
  .desk { gap: 0.4rem; padding: 0.5rem 1rem 0; overflow: visible; border: 0 }
  footer { order: 2; padding: 0.3rem 0 0.5rem }
}
