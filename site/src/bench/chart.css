/* The margin is half of a slider's thumb, so that the slider below lines up with the graph. */
.chart {
  position: relative;
  flex: 1;
  min-height: 7.5rem;
  margin: 0 9px 1.1rem;
  font-size: 0.7rem;
  color: var(--bench-label);
  user-select: none;
}

@media (width < 44rem) { .chart { min-height: 4.5rem; } }

.chart > svg {
  position: absolute;
  width: 100%;
  height: 100%;
  background: #211c18;
  cursor: ew-resize;
  touch-action: pan-y;
}

path, polyline { fill: none; vector-effect: non-scaling-stroke; }
.grid { stroke: var(--bench-line); }
.slit { fill: var(--light); fill-opacity: 0.5; }
.first { stroke: var(--first); stroke-width: 2.5; }
.second { stroke: var(--second); stroke-width: 2.5; }
.future { fill: var(--bench); fill-opacity: 0.45; }
.level { stroke: #fff; stroke-opacity: 0.3; stroke-dasharray: 2 4; }
.span { stroke: #fff; stroke-width: 3; }
.safe-window { fill: var(--safe); fill-opacity: 0.7; }
.fired { stroke: #fff; stroke-width: 1.5; }
.now { stroke: var(--light); stroke-width: 2; }

.edge, .tick { position: absolute; white-space: nowrap; pointer-events: none; }
.edge { left: 0.35rem; }
.top { top: 0.1rem; }
.bottom { bottom: 0.1rem; }
.tick { top: 100%; translate: -50%; }

.bolt {
  position: absolute;
  top: -0.55rem;
  display: grid;
  place-items: center;
  width: 1.3rem;
  height: 1.3rem;
  translate: -50%;
  border-radius: 50%;
  background: #fff;
  color: #000;
  pointer-events: none;
}
