.next {
  display: grid;
  gap: 1rem;
  padding: clamp(1rem, 3vw, 1.5rem);
  border: 1px solid var(--border);
  border-radius: calc(var(--radius) * 1.5);
  background: linear-gradient(160deg, #1f2a57, var(--card));
  transition: border-color 0.4s, box-shadow 0.4s;
}
.next.due { border-color: var(--lamp); box-shadow: 0 0 2.5rem -0.8rem var(--lamp); }

header { display: flex; align-items: start; justify-content: space-between; gap: 1rem; }
h2 { margin: 0; font-size: clamp(1.3rem, 4vw, 1.9rem); }
time { font-size: clamp(1.3rem, 4vw, 1.9rem); font-variant-numeric: tabular-nums; color: var(--muted-foreground); }
.when { margin: 0 0 0.15rem; color: var(--lamp); font-size: 0.85rem; font-weight: 700; letter-spacing: 0.09em; text-transform: uppercase; }

ul { display: grid; gap: 0.7rem 1.5rem; grid-template-columns: repeat(auto-fit, minmax(min(22rem, 100%), 1fr)); margin: 0; padding: 0; font-size: 1.08rem; }

footer { display: flex; flex-wrap: wrap; align-items: center; justify-content: end; gap: 0.8rem; }
.hush { display: flex; flex: 1 1 14rem; align-items: center; gap: 0.5rem; margin: 0; color: var(--night-light); }
.done { min-width: 10rem; min-height: 3rem; font-size: 1.1rem; }

@media (max-width: 34rem) { .done { flex: 1 1 100%; } }
