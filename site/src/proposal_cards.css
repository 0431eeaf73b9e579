.proposal { display: grid; grid-template-columns: minmax(0, 2fr) minmax(0, 3fr); gap: 0.75rem 1.25rem; }
h3 { grid-column: 1 / -1; }

.members { padding-inline-start: 1.25rem; border-inline-start: 1px solid var(--border); font-size: 0.85rem; }
p { margin: 0 0 0.3rem; }
ul { margin: 0; padding: 0; list-style: none; }
.member { display: flex; align-items: center; gap: 0.5rem; margin: 0; padding: 0.2rem 0; overflow-wrap: anywhere; }
.member :global(.title) { flex: 1; }
.member :global(.site) { max-width: 45%; }

@container (max-width: 38rem) {
  .proposal { grid-template-columns: minmax(0, 1fr); }
  .members { padding: 0.75rem 0 0; border: 0; border-top: 1px solid var(--border); }
}
