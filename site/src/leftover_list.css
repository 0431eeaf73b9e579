.row { gap: 0.35rem; }
fieldset { min-width: 0; margin: 0; padding: 0; border: 0; }
.ticked { margin-inline-start: 0.35rem; }
.card :global(tr) { --row-background: var(--card); }
.unplaced { display: flex; flex-wrap: wrap; align-items: center; gap: 0.35rem 0.65rem; padding-block: 0.35rem; }
.about { display: grid; flex: 1 1 16rem; overflow-wrap: anywhere; }
.about strong { font-weight: 500; }
.details { display: flex; flex-wrap: wrap; align-items: center; gap: 0 0.75rem; font-weight: 400; }
.site { display: inline-flex; align-items: center; gap: 0.35rem; font-size: 0.8rem; }
