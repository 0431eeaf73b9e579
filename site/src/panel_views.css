header { display: flex; flex-wrap: wrap; align-items: center; gap: 0.75rem 1.5rem; }
hgroup { flex: 1 1 20rem; }
h2 { margin: 0; font-family: var(--font-heading); font-size: 1.65rem; }
hgroup p { margin: 0.2rem 0 0; color: var(--muted-foreground); }

.all-done {
  display: grid;
  justify-items: center;
  gap: 0.5rem;
  margin: 0;
  padding: 2rem 1rem;
  border: 1px dashed var(--input);
  border-radius: 0.75rem;
  text-align: center;
}
.all-done :global(svg) { width: 1.75rem; height: 1.75rem; color: var(--primary-text); }
