.suggestion { display: grid; grid-template-columns: minmax(0, 2fr) minmax(0, 3fr); gap: 0.75rem 1.25rem; }
.proposal { display: grid; align-content: start; gap: 0.65rem; }
.proposal .row { gap: 0.35rem; }
.title, .home, .because { overflow-wrap: anywhere; }
.site { color: var(--muted-foreground); font-size: 0.75rem; }
mark { padding: 0 0.1em; border-radius: 0.2em; background: color-mix(in oklab, var(--manila) 70%, transparent); color: var(--foreground); }

.stray { display: grid; grid-template-columns: auto minmax(0, 1fr); align-items: center; gap: 0 0.5rem; }
.stray .title { font-size: 1rem; font-weight: 600; }
.stray .site { grid-column: 2; overflow-wrap: anywhere; }
.home { display: flex; align-items: center; gap: 0.5rem; margin: 0; color: var(--primary-text); font-weight: 600; }

.support { padding-inline-start: 1.25rem; border-inline-start: 1px solid var(--border); font-size: 0.85rem; }
.because { margin: 0 0 0.3rem; color: var(--muted-foreground); }
ul { margin: 0; padding: 0; list-style: none; }
li { margin: 0; }
.supporter { display: flex; align-items: center; gap: 0.5rem; width: 100%; padding: 0.2rem 0; text-align: start; }
.supporter:hover .title { text-decoration: underline; }
.supporter .title { flex: 1; }
.supporter .site { max-width: 45%; overflow: hidden; text-overflow: ellipsis; white-space: nowrap; }

@container (max-width: 38rem) {
  .suggestion { grid-template-columns: minmax(0, 1fr); }
  .support { padding: 0.75rem 0 0; border: 0; border-top: 1px solid var(--border); }
}
