.ringing { color: var(--lamp); }
.silent { margin: 0 0 1rem; }

@media (prefers-reduced-motion: no-preference) {
  .ringing :global(svg) { transform-origin: top; animation: swing 0.5s ease-in-out infinite; }
}

@keyframes swing { 25% { rotate: 18deg; } 75% { rotate: -18deg; } }
