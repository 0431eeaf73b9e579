.app { display: flex; flex-direction: column; height: 100dvh; }
main { flex: 1; min-height: 0; }
.behind { margin: 0; border-radius: 0; }

.one-pane { display: grid; grid-template: minmax(0, 1fr) auto / minmax(0, 1fr); height: 100%; }
.one-pane nav { display: flex; width: auto; margin: 0.5rem 0.75rem; }
.one-pane nav button { flex: 1; min-height: 2.25rem; }

.top-bar {
  display: flex;
  align-items: center;
  gap: 0.35rem;
  padding: 0.6rem 1rem;
  border-bottom: 1px solid var(--border);
  background: var(--card);
}
.top-bar hgroup { flex: 1; min-width: 0; }
.top-bar h1 { margin: 0; font-size: 1.25rem; line-height: 1.2; }
.top-bar p { margin: 0; color: var(--muted-foreground); font-size: 0.8rem; }

.ribbon {
  display: grid;
  flex: none;
  align-self: start;
  place-items: center;
  width: 2.1rem;
  height: 3.2rem;
  margin: -0.6rem 0.5rem 0 0;
  background: var(--primary);
  color: var(--primary-foreground);
  clip-path: polygon(0 0, 100% 0, 100% 100%, 50% 80%, 0 100%);
}

@media (max-width: 560px) {
  .ribbon { display: none; }
  .top-bar { gap: 0.1rem; padding-inline: 0.75rem; }
  .top-bar h1 { font-size: 0.95rem; }
}
