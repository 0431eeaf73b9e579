.drag-card {
  position: fixed;
  top: min(var(--y) + 1.1rem, 100dvh - 6rem);
  left: min(var(--x) + 1rem, 100vw - 19rem);
  z-index: 10;
  width: 18.5rem;
  padding: 0.6rem 0.8rem;
  border: 1px solid var(--border);
  border-radius: 0.6rem;
  background: var(--card);
  box-shadow: 0 0.6rem 1.6rem #0003;
  pointer-events: none;
  rotate: -1deg;
}
strong { display: flex; align-items: center; gap: 0.4rem; }
strong span { overflow: hidden; text-overflow: ellipsis; white-space: nowrap; }
p, small { margin: 0; color: var(--muted-foreground); overflow-wrap: anywhere; }
.allowed { border-color: var(--primary); }
.allowed p { color: var(--primary-text); font-weight: 600; }
