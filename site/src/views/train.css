.train { display: block; width: 100%; overflow: visible; }
.body { fill: #22347a; stroke: #4157ad; }
.stripe { fill: var(--lamp); opacity: 0.85; }
.underside { fill: #070b1c; }
.underside circle { stroke: #39447a; stroke-width: 2; }
.wire { fill: none; stroke: #4157ad; stroke-width: 2; }
.glass { fill: #090e24; transition: fill 0.8s; }
.headlamp { fill: #fff4cf; filter: drop-shadow(-6px 0 7px #ffe9a3); }
text { fill: #b4c0ee; font-size: 8.5px; text-anchor: middle; }
.number { fill: var(--lamp); font-size: 16px; font-weight: 700; }

.lit .glass { fill: #ffd98a; filter: drop-shadow(0 0 7px #ffc44d); }
.bunk { fill: transparent; transition: fill 0.8s; }
.bunk[data-presence="asleep"] { fill: var(--night-light); }
.lit .bunk[data-presence="asleep"] { fill: #3d59c2; }
.bunk[data-presence="awake"] { fill: #b5650a; }

.pointer { fill: var(--lamp); opacity: 0; transition: opacity 0.4s; }
.next-door .pointer { opacity: 1; }

.car { transition: opacity 1.5s; }
.car.left { opacity: 0.22; }
