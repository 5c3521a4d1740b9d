.desk {
  grid-area: desk;
  display: flex;
  flex-direction: column;
  gap: 0.8rem;
  padding: 1rem 1.25rem 0;
  overflow-y: auto;
  border-right: 1px solid var(--rule);
}

.sent { color: var(--faint); font-size: 0.82rem }

/* The buttons stay in reach, however short the window is. */
footer {
  position: sticky;
  bottom: 0;
  display: flex;
  flex-wrap: wrap;
  gap: 0.5rem;
  margin-top: auto;
  padding: 0.6rem 0 1rem;
  background: var(--panel);
}

footer button { flex: 1; min-height: 2.75rem; padding-inline: 0.6rem; font-size: 0.95rem }

@media (max-width: 800px) and (orientation: portrait) {
  .desk { overflow: visible; border: 0 }
}
