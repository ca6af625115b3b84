.job { display: flex; align-items: center; gap: 0.7em; }
.job > div { flex: 1; min-width: 0; line-height: 1.25; overflow-wrap: anywhere; }
.job small { display: block; color: var(--muted-foreground); font-size: 0.82em; }
.job b { font-weight: 600; }

.chore-icon {
  display: grid;
  flex: none;
  place-items: center;
  width: 2em;
  height: 2em;
  border-radius: 50%;
  color: var(--tint);
  background: color-mix(in srgb, var(--tint) 16%, transparent);
}

[data-chore="knock"] { --tint: var(--lamp); }
[data-chore="tray"] { --tint: var(--mint); }
[data-chore="bedding"] { --tint: var(--night-light); }
[data-chore="move"] { --tint: var(--signal); }
