.play {
  min-width: 7.5rem;
  border-color: transparent;
  background: var(--light);
  color: #29221c;
  font-weight: 600;
}

.play:hover { background: #fff0c8; }
.time { --thumb: var(--light); display: block; width: 100%; }
