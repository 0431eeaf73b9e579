ul { margin: 0; padding: 0; list-style: none; }
.left { display: flex; align-items: center; gap: 0.65rem; margin: 0; padding-block: 0.5rem; border-top: 1px solid var(--border); }
.left div { display: grid; flex: 1; overflow-wrap: anywhere; }
.left strong { font-weight: 500; }
