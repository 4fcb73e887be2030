.gate { display: block; width: 100%; }
.chassis { fill: #0a0908; stroke: var(--bench-line); }
.film-outline { fill: none; stroke: #fff; stroke-opacity: 0.3; stroke-dasharray: 3 4; }
.gloom { fill: #05060f; fill-opacity: 0.74; }
.ghost-wheel { opacity: 0.22; }
.roller { fill: #8a7147; }
.roller-shine { stroke: #dcc48e; stroke-width: 1.5; stroke-linecap: round; }

.first { --edge: var(--first); --cloth: #173a3c; }
.second { --edge: var(--second); --cloth: #47231a; }

.cloth { fill: var(--cloth); }
.weave { stroke: #000; stroke-opacity: 0.2; stroke-dasharray: 1 3; }
.lath { fill: var(--edge); }
.ribbon { stroke: var(--edge); stroke-opacity: 0.55; stroke-width: 4; }

text { fill: var(--edge); font-size: 11px; font-weight: 600; }
@media (width < 44rem) { text { font-size: 14px; } }
.curtain text { text-anchor: middle; text-transform: uppercase; letter-spacing: 0.18em; }
.spring path { fill: none; stroke: var(--edge); stroke-width: 1.3; stroke-linejoin: round; }
