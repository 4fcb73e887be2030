.quiz { display: grid; gap: 0.9rem; }
header { display: flex; align-items: center; justify-content: space-between; }
h3 { font: 600 1.4rem var(--font-heading); outline: none; scroll-margin-top: 2rem; }
h3, p { margin: 0; }
.note { margin-top: -0.5rem; font: italic 1.1rem/1.35 var(--font-heading); }

.tally { display: flex; gap: 0.35rem; margin: 0; padding: 0; list-style: none; }

.tally li {
  display: grid;
  place-items: center;
  width: 2.4rem;
  height: 1.6rem;
  margin: 0;
  border-radius: 3px;
  background: #26201b;
  font-size: 0.8rem;
  color: var(--bench-label);
}

.tally li[aria-current="true"] { outline: 1.5px solid var(--light); }
.tally span { display: grid; }

.guesses { align-items: center; gap: 0.5rem 0.75rem; }
.guesses p { flex: 1 1 14rem; font: 600 1.25rem var(--font-heading); }
.guesses .first { --edge: var(--first); }
.guesses .second { --edge: var(--second); }

.guesses button {
  min-height: 2.75rem;
  border: 1.5px solid var(--edge);
  background: none;
  color: var(--edge);
  font-size: 1rem;
  font-weight: 600;
}

.guesses button:hover:enabled, .guesses button[aria-pressed="true"] {
  background: var(--edge);
  color: var(--bench);
  opacity: 1;
}

.outcome { display: flex; flex-wrap: wrap; align-items: center; gap: 0.75rem 1.5rem; min-height: 3rem; }
.outcome > div { flex: 1 1 20rem; font: 1.1rem/1.35 var(--font-heading); }
.outcome:has(details) > div { position: absolute; }
.score { margin-top: 0.4rem; color: var(--light); }
details { border: 0; color: var(--bench-label); }
summary { width: fit-content; gap: 0.5rem; }
