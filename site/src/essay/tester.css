.tester { display: grid; gap: 1rem; margin-bottom: 1.25rem; }
