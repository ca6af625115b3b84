.alerts { display: grid; gap: 0.6rem; margin-bottom: 1rem; }
.alerts:empty { display: none; }

.notice {
  display: flex;
  flex-wrap: wrap;
  align-items: center;
  gap: 0.5rem 0.8rem;
  padding: 0.6rem 0.7rem 0.6rem 1rem;
  border: 1px solid color-mix(in srgb, var(--tint) 45%, transparent);
  border-radius: var(--radius);
  background: color-mix(in srgb, var(--tint) 11%, var(--background));
  font-size: 0.93rem;
}
.notice > :global(svg) { flex: none; align-self: start; margin-top: 0.5rem; color: var(--tint); }
.notice > p, .notice > div { flex: 1 1 15rem; min-width: 0; margin: 0; overflow-wrap: anywhere; }
.notice > button { margin-inline-start: auto; }
.notice b, h2 { color: var(--tint); font-weight: 600; }

.wrong-car { --tint: var(--signal); }
.conflicts { --tint: #ff7d8e; border-width: 2px; }
h2 { margin: 0.2rem 0; font-size: 1.1rem; }
ul { max-height: 8.2rem; margin: 0; padding: 0; overflow-y: auto; list-style: none; }
li { margin: 0.15rem 0; }
