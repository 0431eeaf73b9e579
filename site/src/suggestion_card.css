.suggestion { display: grid; grid-template-columns: minmax(0, 2fr) minmax(0, 3fr); gap: 0.75rem 1.25rem; }
.offer { display: grid; align-content: start; gap: 0.65rem; }
.offer .row { gap: 0.35rem; }
.home, .because { overflow-wrap: anywhere; }

.stray { display: grid; grid-template-columns: auto minmax(0, 1fr); align-items: center; gap: 0 0.5rem; }
.stray :global(.title) { font-size: 1rem; font-weight: 600; }
.stray :global(.site) { grid-column: 2; overflow-wrap: anywhere; }
.home { display: flex; align-items: center; gap: 0.5rem; margin: 0; color: var(--primary-text); font-weight: 600; }

.support { padding-inline-start: 1.25rem; border-inline-start: 1px solid var(--border); font-size: 0.85rem; }
.because { margin: 0 0 0.3rem; color: var(--muted-foreground); }
ul { margin: 0; padding: 0; list-style: none; }
li { margin: 0; }
.supporter { display: flex; align-items: center; gap: 0.5rem; width: 100%; padding: 0.2rem 0; text-align: start; }
.supporter:hover :global(.title) { text-decoration: underline; }
.supporter :global(.title) { flex: 1; }
.supporter :global(.site) { max-width: 45%; overflow: hidden; text-overflow: ellipsis; white-space: nowrap; }

@container (max-width: 38rem) {
  .suggestion { grid-template-columns: minmax(0, 1fr); }
  .support { padding: 0.75rem 0 0; border: 0; border-top: 1px solid var(--border); }
}
