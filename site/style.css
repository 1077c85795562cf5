@import "stet/look";

@palette { color: #0b7a6b; gray: warm }

/* The plan is drawn in green, and whatever concerns a loophole in orange. */
:root {
  --radius: 8px;
  --paper: light-dark(#f5f3ee, #131211);
  --plan: light-dark(#0b7a6b, #45cdb6);
  --leak: light-dark(#c2410c, #fb9a5b);
  --leak-soft: color-mix(in srgb, var(--leak) 10%, var(--card));
}

html, body { background: var(--paper) }
h1, h2, h3, p { margin: 0 }

.app {
  max-width: 90rem;
  margin-inline: auto;
  padding: 0 clamp(0.75rem, 2.5vw, 2rem) 3rem;
}

.app > main { display: grid; grid-template-columns: minmax(0, 1fr); gap: 1rem }

.workbench { display: grid; grid-template-columns: minmax(0, 1fr); gap: 1rem }

@media (width >= 60rem) {
  .workbench { grid-template-columns: minmax(0, 1fr) 22rem }
}

.panel {
  display: flex;
  flex-direction: column;
  gap: 0.75rem;
  min-width: 0;
  padding: 1rem clamp(0.75rem, 2vw, 1.25rem);
  border: 1px solid var(--border);
  border-radius: 14px;
  background: var(--card);
}

.panel h2 { font-size: 1rem }
.panel > header { display: flex; flex-wrap: wrap; align-items: center; gap: 0.25rem }
.panel > header h2 { margin-inline-end: auto }
.panel tr { --row-background: var(--card) }
.panel tbody tr:hover { --row-background: var(--muted) }

@media (width < 40rem) {
  .toolbar h2 { flex-basis: 100% }
  .toolbar > button:not(.icon) { padding-inline: 0.25rem; font-size: 0.85rem }
}

.two-lines small { display: block; color: var(--muted-foreground) }
.grand-total { text-align: end }
.gain { color: var(--leak) }

.settings, .settings label { display: flex; flex-wrap: wrap; align-items: center; gap: 0.5rem }
.settings { column-gap: 2.5rem; padding-top: 1rem; border-top: 1px solid var(--border) }
.settings label { color: var(--muted-foreground); font-weight: normal }
