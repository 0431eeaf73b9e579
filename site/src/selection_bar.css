.selection {
  display: grid;
  grid-template-columns: minmax(0, 1fr) auto;
  gap: 0.4rem;
  padding: 0.6rem 0.75rem 0.75rem;
  border-top: 1px solid var(--border);
  background: var(--paper);
}
.about { display: grid; align-items: center; max-height: 5.5rem; overflow: auto; overflow-wrap: anywhere; }
.row { grid-column: 1 / -1; gap: 0.35rem; }
