.practice { display: flex; flex-wrap: wrap; align-items: center; gap: 0.3rem 1rem; }
p { margin: 0; color: var(--muted-foreground); }
b { color: var(--foreground); font-weight: 600; }
.clock-controls { display: flex; flex-wrap: wrap; gap: 0.15rem; }
