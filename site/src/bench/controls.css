.setting {
  grid-template-columns: 1fr auto;
  gap: 0 1rem;
  font-size: 0.9rem;
}

.figure { font-variant-numeric: tabular-nums; font-weight: 400; }

.adjustments { display: grid; grid-template-columns: 1fr 1fr; gap: 0.4rem 1.5rem; }
.across { grid-column: 1 / -1; }
.first { --thumb: var(--first); }
.second { --thumb: var(--second); }
