fieldset { display: grid; gap: 0.35rem; min-width: 0; margin: 0; padding: 0; border: 0; }
.copy { display: grid; flex: 1; gap: 0.1rem; min-width: 0; }
.top-line { display: flex; flex-wrap: wrap; align-items: center; gap: 0 0.75rem; overflow-wrap: anywhere; }
.keep-all { margin-inline: 0.75rem auto; color: var(--muted-foreground); font-weight: 400; }
.doubt { margin: 0; font-size: 0.85rem; }
