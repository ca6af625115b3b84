.scene { position: relative; overflow: hidden; border-bottom: 3px solid #39447a; background: linear-gradient(#060a1c, #17225a); }
.dawn, .stars, .mountains { position: absolute; inset: auto 0 0; width: 100%; height: 100%; transition: opacity 1s; }
.dawn { background: linear-gradient(#1c2f73, #55478f 42%, #e2857a 72%, #ffd08a 92%); }
.stars { fill: #dfe6ff; }
.mountains { height: 58%; }
.far { fill: #141c47; opacity: 0.72; }
.near { fill: #0e1536; }

.inner { position: relative; max-width: 72rem; margin-inline: auto; padding: clamp(0.7rem, 2vw, 1.2rem) clamp(0.75rem, 3vw, 2rem) 0; }
.heading { display: flex; text-shadow: 0 1px 6px #0c1229; justify-content: space-between; gap: 1rem; }
.heading > div:first-child { min-width: 0; }
h1 { margin: 0; font-size: clamp(1.4rem, 4vw, 2.1rem); line-height: 1.15; }
p { margin: 0; }
.train-name { overflow: hidden; color: #d3daf5; text-overflow: ellipsis; white-space: nowrap; }

.now { flex: none; text-align: end; }
time { font-size: clamp(2rem, 6vw, 3rem); font-weight: 300; font-variant-numeric: tabular-nums; line-height: 1; }
.lateness { color: var(--lamp); font-weight: 600; }

.headcount { display: flex; gap: 0.9rem; margin-bottom: 0.3rem; color: #d3daf5; font-size: 0.85rem; white-space: nowrap; }
.headcount span::before { content: ""; display: inline-block; width: 0.8em; height: 0.35em; margin-inline-end: 0.4em; border-radius: 1em; background: #6b76a5; vertical-align: middle; }
.headcount [data-presence="asleep"]::before { background: var(--night-light); }
.headcount [data-presence="awake"]::before { background: var(--lamp); }

@media (max-width: 34rem) {
  .stars circle:not(:nth-child(4n)) { display: none; }
  .headcount { margin-bottom: 0.7rem; }
}
