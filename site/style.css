@import "stet/look";

@palette { color: #f2b84b; gray: cool }

/* The page is always dark, since it's read in the corridor of a sleeping car. */
.dark {
  --background: #0c1229;
  --card: #161e3d;
  --popover: #1a2346;
  --muted: #202a52;
  --secondary: #27325f;
  --accent: #293464;
  --input: #7d8ac2;
  --border: #2b3665;
  --foreground: #eef0fa;
  --muted-foreground: #a9b3d6;
  --primary: #f2b84b;
  --primary-foreground: #241903;

  --lamp: #f6c667;
  --night-light: #8fabff;
  --mint: #7fdcb4;
  --signal: #ff9d8a;

  --radius: 0.7rem;
  --font-size: 1rem;
  --font-heading: "Iowan Old Style", "Palatino Linotype", Palatino, Georgia, serif;
}

.page { min-height: 100dvh; }
.page :is(h2, p, li) { overflow-wrap: anywhere; }
.page > main { max-width: 72rem; margin-inline: auto; padding: 1rem clamp(0.75rem, 3vw, 2rem) 4rem; }

/* A compartment's number, as on the plate by its door. */
.door-plate {
  flex: none;
  min-width: 3.6em;
  padding: 0.1em 0.45em;
  border: 1px solid color-mix(in srgb, var(--lamp) 55%, transparent);
  border-radius: 0.3em;
  color: var(--lamp);
  font-weight: 600;
  font-variant-numeric: tabular-nums;
  text-align: center;
}

.panel {
  padding: 1rem 1.1rem;
  border: 1px solid var(--border);
  border-radius: calc(var(--radius) * 1.5);
  background: var(--card);
}
.panel:has(table) { --background: var(--card); --row-background: var(--card); }
.panel h2 { margin: 0; font-size: 1.25rem; }

h2, h3 { font-family: var(--font-heading); }

.mode-bar {
  display: flex;
  flex-wrap: wrap;
  align-items: center;
  justify-content: space-between;
  gap: 0.3rem 1rem;
  padding: 0.45rem calc(max(0px, 50% - 36rem) + clamp(0.75rem, 3vw, 2rem));
  background: #131a38;
  font-size: 0.9rem;
}

.toolbar { display: flex; align-items: center; gap: 0.25rem; margin-bottom: 1rem; }
.toolbar [role="tablist"] { flex: 1; }
.screen { --gap: 1rem; }

.fields { display: grid; grid-template-columns: repeat(2, minmax(0, 1fr)); gap: 0.8rem; align-items: start; }
.fields .whole-row { grid-column: 1 / -1; }
.fields :is(input:not([type="checkbox"]), select) { width: 100%; min-width: 0; }
form footer .remove { margin-inline-end: auto; }

/* A panel's heading, with a line about it and then its buttons. */
.panel > header { display: flex; flex-wrap: wrap; align-items: center; gap: 0.5rem 1rem; margin-bottom: 0.8rem; }
.panel > header > div { flex: 1 1 14rem; }
.panel > header p { margin: 0; color: var(--muted-foreground); }
