/* This is gray, since black is for film that got no light. */
canvas, .missing {
  display: block;
  width: 100%;
  aspect-ratio: 3 / 2;
  background: #574e45;
}

canvas[hidden] { display: none; }

.missing {
  margin: 0;
  padding-inline: 0.2rem;
  align-content: center;
  overflow: hidden;
  text-align: center;
  font-size: min(0.8rem, 1em);
  line-height: 1.2;
  color: #efe7d8;
}
