.round, .column, .column-end { display: grid; gap: 1rem; grid-template-columns: minmax(0, 1fr); align-items: start; }

/* On a phone the two columns are shuffled together, so that the delay is above the long lists. */
.column { display: contents; }
.later { order: 1; }

@media (min-width: 58rem) {
  .round { grid-template-columns: minmax(0, 1fr) 23rem; gap: 1.75rem; }
  .column { display: grid; }
}
