/* The stripes along the top and bottom are the film's sprocket holes. */
.film {
  --holes: repeating-linear-gradient(90deg, transparent 0 7px, var(--bench) 7px 15px, transparent 15px 20px);

  display: grid;
  grid-template-columns: repeat(6, minmax(0, 1fr));
  gap: 0.6rem;
  padding: 19px 0.6rem 17px;
  border-radius: 3px;
  background: var(--holes) 0 5px / 100% 8px no-repeat, var(--holes) 0 calc(100% - 5px) / 100% 8px no-repeat, #3a2a1c;
}

button { display: block; width: 100%; padding: 0; font-size: 0.75rem; color: #e2c79b; cursor: pointer; }
button > span { display: flex; justify-content: center; gap: 0.5em; margin-top: 0.25rem; white-space: nowrap; }
button[aria-pressed="true"] { color: #fff; }
button[aria-pressed="true"] :global(canvas) { outline: 2px solid var(--light); }
button:hover :global(canvas) { outline: 2px solid #fff; }

@media (width < 48rem) {
  .film { grid-template-columns: repeat(3, minmax(0, 1fr)); gap: 0.4rem; padding-inline: 0.4rem; }
  button { font-size: 0.68rem; }
}
