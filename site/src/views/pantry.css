ul { display: flex; flex-wrap: wrap; gap: 0.35rem; margin: 0.6rem 0 0; padding: 0; list-style: none; }
li { margin: 0; padding: 0.15rem 0.65rem; border-radius: 1rem; background: var(--muted); font-size: 0.88rem; text-transform: lowercase; }
b { color: var(--mint); }
