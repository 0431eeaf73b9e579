.workbench { display: flex; flex-direction: column; height: 100%; background: var(--paper); }
.example {
  margin: 0;
  padding: 0.45rem 1.5rem;
  background: color-mix(in oklab, var(--manila) 45%, var(--paper));
  font-size: 0.85rem;
}
.stages { flex: none; margin: 0; padding: 0.4rem 1.5rem 0; overflow-x: auto; white-space: nowrap; }
.stage { flex: 1; min-height: 0; padding: 1.5rem 1.5rem 5rem; overflow: auto; container-type: inline-size; }
.stack { --gap: 1rem; max-width: 58rem; margin-inline: auto; }

@media (max-width: 560px) {
  .example, .stages, .stage { padding-inline: 0.75rem; }
  .stages { justify-content: space-between; gap: 0; }
  .stages :global([role="tab"]) { flex-direction: column; justify-content: start; gap: 0.15rem; height: auto; padding-bottom: 0.4rem; font-size: 0.8rem; }
}
