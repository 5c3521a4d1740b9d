.playback {
  position: absolute;
  inset: auto 0 0;
  display: flex;
  justify-content: center;
  align-items: center;
  gap: 1.25rem;
  padding: 1.5rem 1rem 0.9rem;
  background: linear-gradient(transparent, rgb(7 9 20 / 0.85));
  pointer-events: none;
}

.clock { display: grid; flex: 0 1 18rem; gap: 0.25rem; font-variant-numeric: tabular-nums; white-space: nowrap }
progress { width: 100%; height: 4px }
.buttons { display: flex; align-items: center; gap: 0.5rem; pointer-events: auto }

@media (max-width: 800px) {
  .playback { gap: 0.75rem; padding-bottom: 0.5rem; font-size: 0.8rem }
}
