.bench {
  display: grid;
  grid-template-columns: minmax(0, 44fr) minmax(0, 56fr);
  gap: 0.9rem 1.75rem;
}

.result {
  display: grid;
  grid-template-columns: minmax(0, 1fr) 24px 15%;
  align-content: start;
}

.over-bars { grid-column: 3; justify-self: end; }
.print { outline: 1px solid var(--bench-line); cursor: crosshair; }
.beside { position: relative; }
.below { grid-column: 1 / -1; margin-top: 0.6rem; }

.timeline { display: flex; flex-direction: column; }
.controls { display: flex; flex-direction: column; gap: 0.5rem; }
.footer { grid-column: 1 / -1; }
.footer:empty { display: none; }
.transport { display: flex; align-items: center; justify-content: space-between; gap: 1rem; }

.clock {
  font-size: 1.35rem;
  font-variant-numeric: tabular-nums;
  white-space: nowrap;
  color: var(--light);
}

/* On a phone the curtains, the picture and the time slider all have to fit on one screen. */
@media (width < 44rem) {
  .bench { grid-template-columns: minmax(0, 1fr); gap: 0.6rem; }
  .inside { justify-self: center; width: min(100%, max(13rem, 32svh)); text-align: center; }
}
