.setting {
  grid-template-columns: 1fr auto;
  gap: 0 1rem;
  font-size: 0.9rem;
}

.figure { font-variant-numeric: tabular-nums; font-weight: 400; }
input { grid-column: 1 / -1; }

.dial { display: flex; }
.dial button { flex: 1; padding-inline: 0.2rem; font-variant-numeric: tabular-nums; }
