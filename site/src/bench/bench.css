.bench {
  display: grid;
  grid-template-columns: minmax(0, 46fr) minmax(0, 54fr);
  gap: 1rem 1.75rem;
}

.transport { display: flex; align-items: center; gap: 1rem; }

.clock {
  font-size: 1.35rem;
  font-variant-numeric: tabular-nums;
  white-space: nowrap;
  color: var(--light);
}
