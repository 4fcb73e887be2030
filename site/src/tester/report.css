.report { display: grid; grid-template-columns: minmax(0, 1fr); gap: 0.6rem; }
h3 { font: 600 1.4rem var(--font-heading); white-space: pre-wrap; overflow-wrap: anywhere; }
h3, p { margin: 0; }
.condition { font: 1.02rem/1.35 var(--font-heading); }
.advice { margin-top: 0.3rem; font: 600 1.25rem/1.35 var(--font-heading); color: var(--light); }
.first { color: var(--first); }
.second { color: var(--second); }
.figures { font-variant-numeric: tabular-nums; }
.time-lit { display: inline-block; min-width: 5.2em; }
.stops, .key { color: var(--bench-label); }
.key { font-size: 0.85rem; }

table { width: 100%; }
th, td { padding-inline: 0.5rem; white-space: nowrap; }
tbody tr { cursor: pointer; }
@media (hover: hover) { tbody tr:hover { background: #282421; } }
tbody tr:has([aria-current="true"]) { background: #2e2720; }
tbody tr:has(:focus-visible) { outline: 2px solid var(--ring); outline-offset: -2px; }
button { outline: none; }
.heading { display: none; font-size: 0.8rem; color: var(--bench-label); }

/* Each row becomes a card. */
@media screen and (width <= 48rem) {
  thead { display: none; }
  tbody tr { display: grid; gap: 0.25rem; padding: 0.75rem 0.5rem; border-bottom: 1px solid var(--bench-line); }
  td { display: flex; align-items: baseline; height: auto; padding: 0; border: 0; }
  button { font-weight: 600; }
  .heading { display: block; flex: 0 1 7rem; }
}
