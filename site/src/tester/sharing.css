.sharing { display: flex; flex-wrap: wrap; align-items: center; gap: 0.5rem 1rem; }
p { margin: 0; font-size: 0.85rem; }
.outcome { color: var(--bench-label); }

/* One click selects all of it. */
.address { flex-basis: 100%; font-family: monospace; overflow-wrap: anywhere; user-select: all; }
