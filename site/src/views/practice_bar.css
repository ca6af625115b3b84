.practice {
  display: flex;
  flex-wrap: wrap;
  align-items: center;
  gap: 0.3rem 1rem;
  padding: 0.45rem calc(max(0px, 50% - 36rem) + clamp(0.75rem, 3vw, 2rem));
  background: #131a38;
  font-size: 0.9rem;
}
p { margin: 0; color: var(--muted-foreground); }
b { color: var(--foreground); font-weight: 600; }
.clock-controls { display: flex; flex-wrap: wrap; gap: 0.15rem; }
