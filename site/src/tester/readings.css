.entries { display: grid; grid-template-columns: repeat(3, minmax(0, 1fr)); gap: 0.3rem 1rem; }
span { font-size: 0.8rem; white-space: nowrap; }
.first { color: var(--first); }
.second { color: var(--second); }
input { width: 100%; font-variant-numeric: tabular-nums; }

/* It keeps its room, or the message would move whatever was being clicked as the field was left. */
.refusal { min-height: 2lh; margin: 0.3rem 0 0; font-size: 0.8rem; line-height: 1.25; }

@media (width < 25rem) {
  .refusal { min-height: 3lh; }
}

@media (width < 44rem) {
  .entries { grid-template-columns: repeat(2, minmax(0, 1fr)); }
  .field:has(.name) { grid-column: 1 / -1; }
  .field:has(.name) .refusal { min-height: 1lh; }
}
