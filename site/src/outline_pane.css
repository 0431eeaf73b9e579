.outline-pane { display: flex; flex-direction: column; height: 100%; background: var(--card); }
.outline-pane > header { display: flex; gap: 0.5rem; padding: 0.75rem; }
.outline-pane > header input { flex: 1; min-width: 0; }

.outline { flex: 1; min-height: 0; padding: 0 0.5rem 0.5rem; border: 0; background: none; }
.outline :global([role="treeitem"]) { min-height: 2rem; border-radius: 0.4rem; user-select: none; }
.outline .held { opacity: 0.4; }
.outline .drop-target {
  background: color-mix(in oklab, var(--primary) 14%, transparent);
  box-shadow: inset 0 0 0 2px var(--primary);
}

.row-text { display: flex; flex: 1; align-items: center; gap: 0.5rem; min-width: 0; }
.is-folder .name { font-weight: 600; }
.name, .site { overflow: hidden; text-overflow: ellipsis; white-space: nowrap; }
.site, .count { color: var(--muted-foreground); font-size: 0.75rem; }
.site { flex: 1 1 0; text-align: end; }
.count { margin-inline-start: auto; font-variant-numeric: tabular-nums; }
