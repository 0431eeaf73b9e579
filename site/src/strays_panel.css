details p { margin: 0.5rem 0 0; color: var(--muted-foreground); }
ul { margin: 0; padding: 0; list-style: none; }
.unplaced { display: flex; align-items: center; gap: 0.65rem; padding-block: 0.5rem; border-top: 1px solid var(--border); }
.unplaced div { display: grid; flex: 1; overflow-wrap: anywhere; }
.unplaced strong { font-weight: 500; }
