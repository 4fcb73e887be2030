.tester { display: grid; gap: 1rem; margin-bottom: 1.25rem; }
.entries { display: grid; grid-template-columns: repeat(2, minmax(0, 1fr)); gap: 0.3rem 1rem; }
