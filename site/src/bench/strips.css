.bars { position: absolute; inset: 0; width: 100%; height: 100%; background: #211c18; }
.in-all { fill: var(--light); fill-opacity: 0.16; }
.so-far { fill: var(--light); fill-opacity: 0.85; }
.correct { stroke: #7d7164; stroke-width: 1.5; stroke-dasharray: 3 3; vector-effect: non-scaling-stroke; }

.reading { margin: 0; font-size: 0.85rem; font-variant-numeric: tabular-nums; color: var(--bench-label); }
.reading b { color: #efe7d8; }
.reading span, .reading b { white-space: nowrap; }
.reading .first { color: var(--first); }
.reading .second { color: var(--second); }
.reading .exposure { color: var(--light); }

/* The slider overhangs by half of its thumb, so that the thumb's point reaches the outer strips. */
.picker {
  position: absolute;
  top: -8px;
  left: 0;
  width: 100%;
  height: calc(100% + 16px);
  min-height: 0;
  margin: 0;
  writing-mode: vertical-lr;
  direction: rtl;
  appearance: none;
  background: none;
  cursor: ns-resize;

  /* It follows a finger from the moment that it lands, so that finger mustn't scroll as well. */
  touch-action: none;
}

/* The look puts a slider's focus ring on its thumb, where the arrow's shape would cut it off. */
.picker:focus-visible { outline: 2px solid var(--light); outline-offset: -3px; }

.picker::-webkit-slider-thumb {
  appearance: none;
  width: 14px;
  height: 18px;
  border: 0;
  border-radius: 0;
  background: #fff;
  clip-path: polygon(0 50%, 100% 0, 100% 100%);
}

.picker::-moz-range-thumb {
  width: 14px;
  height: 18px;
  border: 0;
  border-radius: 0;
  background: #fff;
  clip-path: polygon(0 50%, 100% 0, 100% 100%);
}
