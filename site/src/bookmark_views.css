.site-mark {
  display: inline-grid;
  flex: none;
  place-items: center;
  width: 1.15rem;
  height: 1.15rem;
  border-radius: 0.3rem;
  background: light-dark(oklch(0.91 0.06 var(--hue)), oklch(0.38 0.07 var(--hue)));
  color: light-dark(oklch(0.38 0.1 var(--hue)), oklch(0.92 0.06 var(--hue)));
  font-size: 0.65rem;
  font-weight: 700;
  line-height: 1;
  text-transform: uppercase;
}
.site-mark::before { content: attr(data-letter); }

.whereabouts { display: inline-flex; align-items: center; gap: 0.3rem; color: var(--muted-foreground); font-size: 0.8rem; }
del { background: light-dark(#fde3dc, #4d241b); color: light-dark(#9a2f16, #ffb9a6); }

.title { overflow-wrap: anywhere; }
.site { color: var(--muted-foreground); font-size: 0.75rem; }
mark { padding: 0 0.1em; border-radius: 0.2em; background: color-mix(in oklab, var(--manila) 70%, transparent); color: var(--foreground); }
