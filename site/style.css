@import "stet/look";

@palette { color: #f2c879; gray: cool }

:root {
  --font-size: 14px;
  --font-heading: "Iowan Old Style", "Palatino Linotype", Palatino, Georgia, serif;
  --space: #070914;
  --panel: #0d1020;
  --raised: #161a30;
  --rule: #262b47;
  --ink: #e9ebf7;
  --faint: #9aa1c2;
  --gold: #f2c879;
  --met: #86e0ad;
  --missed: #ff9d8a;

  /* paint/color.stet gives the same colors to the rocks. */
  --ice: #bfe9ff;
  --sulfur: #f6d04d;
  --clay: #e8704a;
  --iron: #6d6296;
}

/* The page is always dark, and the look's widgets take the night sky's colors. */
:root, .dark {
  --background: var(--panel);
  --foreground: var(--ink);
  --card: var(--raised);
  --popover: var(--raised);
  --secondary: light-dark(#f2f3f8, #1f2440);
  --muted: var(--raised);
  --accent: var(--rule);
  --border: var(--rule);
  --muted-foreground: var(--faint);
}

h1, h2, h3, p { margin: 0 }
h1, h2, h3 { font-weight: 500; letter-spacing: 0 }

.observatory { display: grid; grid-template: auto minmax(0, 1fr) / minmax(0, 1fr); height: 100dvh }

.observatory > header {
  display: flex;
  align-items: center;
  gap: 0.5rem 1rem;
  padding: 0.5rem 1.25rem;
  border-bottom: 1px solid var(--rule);
}

h1 { font-size: 1.4rem; white-space: nowrap }
main { display: grid; grid-template: "desk stage" minmax(0, 1fr) / min(23rem, 46vw) minmax(0, 1fr) }

/* A material's name, after a dot of its color. */
[class^="chip-"]::before {
  content: "";
  display: inline-block;
  width: 0.6em;
  height: 0.6em;
  margin-right: 0.35em;
  border-radius: 50%;
  background: var(--material);
}

.chip-ice { --material: var(--ice) }
.chip-sulfur { --material: var(--sulfur) }
.chip-clay { --material: var(--clay) }
.chip-iron { --material: var(--iron) }

@media (max-width: 800px) and (orientation: portrait) {
  .observatory { height: auto }
  .observatory > header { flex-wrap: wrap; gap: 0; padding: 0.15rem 0.5rem 0.2rem 0.75rem }
  .observatory > header > [role="tablist"] { order: 1; width: 100% }
  h1 { font-size: 1.25rem }
  main { grid-template: "stage" auto "desk" auto / minmax(0, 1fr) }
}
