.merge { display: grid; grid-template-columns: minmax(0, 1fr) auto minmax(0, 1.15fr); gap: 1rem; }
.arrow { align-self: center; color: var(--muted-foreground); }
fieldset { display: grid; align-content: start; gap: 0.35rem; min-width: 0; margin: 0; padding: 0; border: 0; }
.path { flex: 1; overflow-wrap: anywhere; }

.branch { display: grid; grid-template-columns: 1fr 1fr; align-items: center; gap: 0.5rem; min-height: 1.55rem; }
.name { display: flex; align-items: center; gap: 0.4rem; overflow-wrap: anywhere; }
.bar { display: flex; gap: 2px; }
.share {
  min-width: fit-content;
  padding-inline: 0.5rem;
  border-radius: 0.3rem;
  background: light-dark(oklch(0.86 0.085 var(--hue)), oklch(0.45 0.085 var(--hue)));
  font-size: 0.75rem;
  font-weight: 600;
  line-height: 1.2rem;
  text-align: center;
}

@container (max-width: 34rem) {
  .merge { grid-template-columns: minmax(0, 1fr); }
  .arrow { display: none; }
}
