.stop-times { display: block; grid-column: 1 / -1; color: var(--muted-foreground); }

.leaver { display: flex; align-items: center; gap: 0.7em; }
.leaver > div { flex: 1; min-width: 0; line-height: 1.25; }
.leaver small { display: block; color: var(--muted-foreground); font-size: 0.82em; }
.leaver b { font-weight: 600; }

.leaver-icon {
  display: grid;
  flex: none;
  place-items: center;
  width: 2em;
  height: 2em;
  border-radius: 50%;
  background: color-mix(in srgb, currentColor 16%, transparent);
}

.leaver button { flex: none; width: 2.5rem; height: 2.5rem; }
