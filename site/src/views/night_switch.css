p, .problem { margin: 0; }
.own { border: 1px solid var(--lamp); background: none; color: var(--lamp); }
