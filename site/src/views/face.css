.face {
  display: block;
  flex: none;
  inline-size: var(--face-width, 2.4rem);
  aspect-ratio: 5 / 6;
  overflow: hidden;
  border: 2px solid var(--mount);
  box-shadow: 0 1px 3px #2a1a0a60;
}
