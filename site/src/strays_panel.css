details p { margin: 0.5rem 0 0; color: var(--muted-foreground); }
