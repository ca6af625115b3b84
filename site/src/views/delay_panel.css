.delay { display: grid; gap: 0.7rem; }
.delay h2 label { font: inherit; }
.stepper { display: grid; grid-template-columns: 3.6rem minmax(0, 1fr) 3.6rem; gap: 0.5rem; }
.stepper > * { min-height: 3rem; font-size: 1.1rem; }
.stepper .input { padding-inline-end: 0.8rem; color: var(--muted-foreground); }
.stepper input { width: 100%; min-width: 0; color: var(--foreground); font-size: 1.5rem; font-weight: 600; text-align: center; }
.lie-in { margin: 0; color: var(--night-light); }
footer { display: flex; flex-wrap: wrap; align-items: center; gap: 0.2rem; margin: -0.3rem -0.5rem -0.4rem 0; }
footer small { flex: 1; color: var(--muted-foreground); }

.outlook { --uncertain: repeating-linear-gradient(-45deg, #56639c 0 2px, transparent 2px 5px); }
.legend { display: flex; flex-wrap: wrap; gap: 0.2rem 1rem; margin: 0.3rem 0 0.9rem; color: var(--muted-foreground); font-size: 0.8rem; }
.key::before { content: ""; display: inline-block; width: 1rem; height: 0.5rem; margin-inline-end: 0.4rem; border-radius: 1rem; background: var(--uncertain); }
.key.safe::before { background: var(--night-light); }

ul { display: grid; gap: 0.65rem; margin: 0; padding: 0; }
li { display: grid; grid-template-columns: minmax(0, 1fr) auto 2.4rem; align-items: center; margin: 0; font-variant-numeric: tabular-nums; line-height: 1.3; }
.name { overflow-wrap: anywhere; }
.times { display: flex; grid-column: 2 / 4; gap: 0.35rem; color: var(--muted-foreground); font-size: 0.85rem; }
.times b { color: var(--foreground); }
.bar { grid-column: 1 / 3; height: 0.45rem; overflow: hidden; border-radius: 1rem; background: var(--uncertain); }
.bar span { display: block; height: 100%; background: var(--night-light); transition: width 0.4s; }
.gain { color: var(--night-light); font-size: 0.8rem; text-align: end; }
