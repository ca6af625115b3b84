ol { display: grid; grid-template-columns: repeat(2, minmax(0, 1fr)); gap: 0.5rem; margin: 0; padding: 0; }
@media (min-width: 34rem) { ol { grid-template-columns: repeat(4, minmax(0, 1fr)); } }
@media (min-width: 58rem) { ol { grid-template-columns: repeat(6, minmax(0, 1fr)); } }

li {
  display: grid;
  grid-template-columns: 1.4rem minmax(0, 1fr);
  gap: 3px;
  margin: 0;
  padding: 0.3rem;
  border-radius: var(--radius);
  background: var(--background);
}
.compartment { grid-row: span 3; align-self: center; color: var(--lamp); font-weight: 600; text-align: center; }

.berth {
  display: grid;
  grid-template-columns: minmax(0, 1fr);
  align-content: center;
  gap: 0;
  height: 2.5rem;
  padding: 0 0.5rem;
  border-radius: 0.4rem;
  background: color-mix(in srgb, var(--tint, transparent) 20%, transparent);
  box-shadow: inset 3px 0 var(--tint, transparent);
  font-size: 0.85rem;
  line-height: 1.2;
  text-align: start;
}
.berth:hover { background: color-mix(in srgb, var(--tint, var(--input)) 32%, transparent); }
.berth[data-presence="asleep"] { --tint: var(--night-light); }
.berth[data-presence="awake"] { --tint: var(--lamp); }
.berth[data-presence="gone"] { --tint: #4a5585; }
.berth.astray { --tint: var(--signal); }
.berth[data-presence="vacant"] small { color: #7d88b5; }

.name { overflow: hidden; font-weight: 600; text-overflow: ellipsis; white-space: nowrap; }
small { display: flex; align-items: center; gap: 0.35rem; overflow: hidden; color: var(--muted-foreground); white-space: nowrap; }
