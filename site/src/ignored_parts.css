.ignored { padding: 0.85rem 1.15rem; border: 1px solid var(--border); border-radius: 0.75rem; }
.tags { display: flex; flex-wrap: wrap; gap: 0.1rem 0.7rem; margin: 0 0 0.75rem; }
code { padding: 0; background: none; font-size: 0.75rem; }
.row { gap: 0.4rem 1.5rem; }

.own-tags { margin-bottom: 0.75rem; outline: none; }
.own-tags ul { display: flex; flex-wrap: wrap; gap: 0.35rem; margin: 0 0 0.5rem; padding: 0; list-style: none; }
.own-tags li {
  display: flex;
  align-items: center;
  margin: 0;
  padding-inline-start: 0.65rem;
  border: 1px solid var(--border);
  border-radius: 0.5rem;
  background: var(--card);
  overflow-wrap: anywhere;
}
.own-tags li button { flex: none; }
.own-tags form { display: flex; flex-flow: row wrap; gap: 0.5rem; }
.own-tags form button { align-self: end; }
.own-tags label { flex: 1 1 8.5rem; min-width: 0; max-width: 14rem; }
.own-tags input { width: 100%; }
.own-tags .alert { margin: 0.5rem 0 0; }
