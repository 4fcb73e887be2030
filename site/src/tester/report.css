.report { display: grid; grid-template-columns: minmax(0, 1fr); gap: 0.6rem; }
h3 { font: 600 1.4rem var(--font-heading); white-space: pre-wrap; overflow-wrap: anywhere; }
h3, p { margin: 0; }
.condition { font: 1.02rem/1.35 var(--font-heading); }
.advice { margin-top: 0.3rem; font: 600 1.25rem/1.35 var(--font-heading); color: var(--light); }
.first { color: var(--first); }
.second { color: var(--second); }
.figures { font-variant-numeric: tabular-nums; }
.time-lit { display: inline-block; min-width: 5.2em; }
.stops, .key { color: var(--bench-label); }
.key { font-size: 0.85rem; }

/* The table would mark the chosen row in the page's red, which looks like a verdict. */
.report :global(tr:has([aria-current="true"])) { --row-background: #2e2720; }
