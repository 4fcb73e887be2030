canvas, .missing {
  display: block;
  width: 100%;
  aspect-ratio: 3 / 2;
  background: #000;
}

.missing { align-content: center; overflow: hidden; text-align: center; font-size: 0.8rem; }
