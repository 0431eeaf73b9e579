@import "stet/look";

@palette { color: #0f6f66; gray: warm }

:root {
  --font-heading: "Iowan Old Style", "Palatino Linotype", Charter, Georgia, serif;
  --paper: light-dark(#f7f3ea, #171512);
  --manila: light-dark(#f6d98b, #6b5420);
  --manila-edge: light-dark(#a87b16, #e0b958);
}

.folder-icon { flex: none; color: var(--manila-edge); fill: var(--manila); }

/* These are shared by the cards of the workbench. */
.card { --gap: 0.75rem; padding: 1rem 1.15rem; background: var(--card); }
.card h3 { margin: 0; font-size: 1.1rem; overflow-wrap: anywhere; }
.card-footer { display: flex; flex-wrap: wrap; align-items: center; gap: 0.5rem; margin: 0; }
.card-footer > span { flex: 1 1 12rem; color: var(--muted-foreground); }

.caption {
  margin: 0 0 0.35rem;
  padding: 0;
  color: var(--muted-foreground);
  font-size: 0.7rem;
  font-weight: 600;
  letter-spacing: 0.05em;
  text-transform: uppercase;
}

.choice {
  display: flex;
  align-items: center;
  gap: 0.65rem;
  width: 100%;
  padding: 0.45rem 0.7rem;
  border: 1px solid var(--border);
  border-radius: 0.5rem;
  font-weight: 400;
  cursor: pointer;
}
.choice:has(:checked) {
  border-color: var(--primary);
  background: color-mix(in oklab, var(--primary) 6%, transparent);
}

/* A long list measures its rows, so the gap between its cards is padding. */
.card-row { padding-bottom: 0.75rem; }

.address { color: var(--muted-foreground); font: 0.75rem/1.5 ui-monospace, monospace; overflow-wrap: anywhere; }

.toasts { width: min(34rem, 100vw - 2rem); max-width: none; }

@media (max-width: 980px) {
  .toasts { --toasts-inset: auto 1rem 4rem auto; }
}
