ul { margin: 0; padding-inline-start: 1.1rem; color: var(--muted-foreground); }
