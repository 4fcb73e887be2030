@import "stet/look";

@palette { color: #b5482a; gray: warm }

:root {
  --font-heading: "Iowan Old Style", "Palatino Linotype", Palatino, Georgia, "Liberation Serif", serif;
  --paper: light-dark(#f5efe2, #211d19);
  --ink: light-dark(#29221c, #ebe2d2);
  --faint-ink: light-dark(#6b5f52, #b3a795);

  /* Each of these means the same thing in every drawing. */
  --first: #5cc4c0;
  --second: #f58a62;
  --light: #ffe2a0;
  --safe: #8fd67c;
  --bench: #151210;
  --bench-line: #3a332d;
  --bench-label: #b3a795;
}

body {
  background: var(--paper);
  color: var(--ink);
}

main {
  max-width: 70rem;
  margin: 0 auto;
  padding: 1.5rem 1.25rem 3rem;
}

section { scroll-margin-top: 2rem; }

h1, h2 {
  font-family: var(--font-heading);
  font-weight: 600;
}

.masthead {
  display: grid;
  grid-template-columns: auto 1fr;
  gap: 0.3rem 2.5rem;
  align-items: center;
  margin-bottom: 1.25rem;

  h1 {
    grid-row: span 2;
    margin: 0;
    font-size: clamp(2.2rem, 5vw, 3.5rem);
    line-height: 1;
    letter-spacing: -0.02em;
  }

  p {
    margin: 0;
    font: italic 1.15rem/1.35 var(--font-heading);
    color: var(--faint-ink);
  }

  nav { display: flex; flex-wrap: wrap; gap: 0.2rem 1.1rem; font-size: 0.85rem; }
}

.prose {
  max-width: 40rem;
  margin: 2.5rem auto;
  font: 1.22rem/1.55 var(--font-heading);

  p + p { margin-top: 1em; }

  h2 {
    margin: 4.5rem 0 0.6em;
    font-size: 2.1rem;
    line-height: 1.1;
  }

  .first { color: light-dark(#136c6a, var(--first)); }
  .second { color: light-dark(#ad3f17, var(--second)); }
}

.ticket {
  display: block;
  margin: 1.5rem 0;
  padding: 0.4rem 1.4rem;
  border: 1px dashed var(--faint-ink);
  background: light-dark(#fffaf0, #2b251f);

  dt { margin-top: 0.9rem; font: inherit; font-weight: 600; color: inherit; }
  dd { margin: 0 0 0.9rem; font: inherit; color: var(--faint-ink); }
}

.small-print { font-size: 0.95rem; color: var(--faint-ink); }

/* The small heading over each part of a bench. */
.legend {
  margin: 0 0 0.45rem;
  font: 600 0.7rem/1.2 var(--font-sans);
  letter-spacing: 0.1em;
  text-transform: uppercase;
  color: var(--bench-label);
}

.bench {
  padding: 1.1rem 1.4rem;
  border-radius: 14px;
  background: var(--bench);
  color: #efe7d8;
  box-shadow: 0 0 0 1px var(--bench-line), 0 18px 40px -22px #000;
}

/* The look colors a slider by --ring. */
input[type="range"] { --ring: var(--thumb, #efe7d8); }

/* What a bench has to say. It keeps room for its longest text, so the sliders under it hold still. */
.finding {
  min-height: 5.1rem;
  margin: 0;
  padding: 0.45rem 0.85rem;
  align-content: center;
  border-radius: 8px;
  background: #26201b;
  font: 1.02rem/1.35 var(--font-heading);

  /* A narrow screen has no such room to spare, so there it goes under the sliders. */
  @media (width < 64rem) { order: 1; }
}

.choices {
  display: flex;
  flex-wrap: wrap;

  button { flex: 1 1 auto; padding-inline: 0.2rem; }

  /* A touch screen's larger text would leave one button on a row by itself. */
  @media (width < 22.5rem) {
    button { font-size: 0.85rem; }
  }
}

.actions {
  display: flex;
  flex-wrap: wrap;
  gap: 0.5rem;

  button { flex: 1 1 auto; }
}

.good { color: var(--safe); }
.bad { color: #ff8f8f; }

@media (width < 60rem) {
  .masthead { grid-template-columns: 1fr; }
}

@media (width < 48rem) {
  main { padding: 1.5rem 0.6rem 3rem; }
  .masthead { padding-inline: 0.5rem; }
  .bench { padding: 0.9rem 0.75rem; }
  .prose { padding-inline: 0.5rem; font-size: 1.12rem; }
}
