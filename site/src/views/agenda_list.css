.agenda, ul { margin: 0; padding: 0; list-style: none; outline: none; }
.agenda { --time-width: 3.1rem; --gutter: 1.7rem; }

.agenda > li {
  position: relative;
  display: grid;
  grid-template-columns: var(--time-width) minmax(0, 1fr);
  column-gap: var(--gutter);
  margin: 0;
  padding: 0.3rem 0;
}

/* The track runs down between the times and the rows, with a dot for each row. */
.agenda > li::before, .agenda > li::after {
  content: "";
  position: absolute;
  left: calc(var(--time-width) + var(--gutter) / 2);
  translate: -50% 0;
}
.agenda > li::before { inset-block: 0; width: 2px; background: var(--border); }
.agenda > li::after { top: 1.65rem; width: 8px; height: 8px; border-radius: 50%; background: var(--muted-foreground); }
.agenda > .stop::after { top: 1.3rem; width: 16px; height: 16px; border: 3px solid var(--lamp); background: var(--background); }

time { padding-top: 0.85rem; font-weight: 600; font-variant-numeric: tabular-nums; text-align: end; }
.stop time { padding-top: 0.75rem; color: var(--lamp); }

.errand {
  display: flex;
  align-items: start;
  gap: 0.8rem;
  padding: 0.6rem 0.7rem;
  border-radius: var(--radius);
  background: var(--card);
}
.errand ul { display: grid; flex: 1; gap: 0.5rem; min-width: 0; }
.errand .door-plate { margin-top: 0.25rem; }
.tick { width: 2.5rem; height: 2.5rem; border: 1px dashed var(--input); border-radius: 50%; color: var(--muted-foreground); }

.station { display: flex; flex-wrap: wrap; align-items: baseline; gap: 0 0.7rem; padding: 0.6rem 0 0.8rem; }
.station h3 { margin: 0; color: var(--lamp); font-size: 1.3rem; overflow-wrap: anywhere; }
.station small { color: var(--muted-foreground); }
.station .badge { align-self: center; }

@media (max-width: 34rem) {
  .agenda { --time-width: 2.7rem; --gutter: 1.4rem; }
  .errand { flex-wrap: wrap; align-items: center; justify-content: space-between; gap: 0.4rem; }
  .errand ul { order: 1; flex-basis: 100%; }
  .errand .door-plate { margin-top: 0; }
}
