.tally { display: grid; grid-template-columns: repeat(4, 1fr); gap: 0; margin: 0; text-align: center; }
.tally div { position: relative; display: flex; flex-direction: column-reverse; justify-content: start; }
.tally div::before {
  content: attr(data-sign);
  position: absolute;
  top: 0.4rem;
  left: -0.4rem;
  color: var(--muted-foreground);
  font-size: 1.25rem;
}
.tally div:last-child dd { color: var(--primary-text); }
dd { margin: 0; font: 700 clamp(1.4rem, 5cqi, 2.25rem) / 2.75rem var(--font-heading); }
dt { margin: 0; color: var(--muted-foreground); font-weight: 400; }
