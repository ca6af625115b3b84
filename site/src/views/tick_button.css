button { flex: none; width: 2.5rem; height: 2.5rem; border: 1px dashed var(--input); border-radius: 50%; color: var(--muted-foreground); }
