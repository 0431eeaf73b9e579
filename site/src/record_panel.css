.fact { overflow-wrap: anywhere; }
span.fact { display: block; min-width: 7rem; }
strong { display: flex; align-items: center; gap: 0.4rem; }
.note { font-size: 0.8rem; }
.card :global(tr) { --row-background: var(--card); }

@container (min-width: 44rem) {
  .card :global(td) { padding-block: 0.6rem; }
  strong { min-width: 17rem; }
}
