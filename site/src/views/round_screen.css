.round { display: grid; gap: 1rem 1.75rem; grid-template-columns: minmax(0, 1fr); align-items: start; }
.first, aside { display: grid; gap: 1rem; grid-template-columns: minmax(0, 1fr); }

@media (min-width: 58rem) {
  .round { grid-template: "first side" auto "rest side" 1fr / minmax(0, 1fr) 23rem; }
  .first { grid-area: first; }
  .rest { grid-area: rest; }
  aside { grid-area: side; }
}
