.tester { display: grid; gap: 1rem; margin-bottom: 1.25rem; }
.entries { display: grid; grid-template-columns: repeat(3, minmax(0, 1fr)); gap: 0.3rem 1rem; }
.alert { margin-bottom: 1.25rem; font: 600 1.12rem/1.35 var(--font-heading); }

@media (width < 44rem) {
  .entries { grid-template-columns: repeat(2, minmax(0, 1fr)); }
}
