.ignored { padding: 0.85rem 1.15rem; border: 1px solid var(--border); border-radius: 0.75rem; }
.tags { display: flex; flex-wrap: wrap; gap: 0.1rem 0.7rem; margin: 0 0 0.75rem; }
code { padding: 0; background: none; font-size: 0.75rem; }
.row { gap: 0.4rem 1.5rem; }
