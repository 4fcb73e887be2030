.slides { display: grid; grid-template-columns: 1fr 1fr; gap: 0.75rem 1.5rem; }
figure { min-width: 0; margin: 0; }
.picture { position: relative; outline: 1px solid var(--bench-line); }
.marks { position: absolute; inset-inline: 0; border-block: 2px dashed #fff; filter: drop-shadow(0 0 1px #000); }

@media (width < 36rem) {
  .slides { grid-template-columns: 1fr; }
}
