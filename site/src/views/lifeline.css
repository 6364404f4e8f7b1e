.lifeline { position: relative; inline-size: 100%; min-inline-size: 11rem; block-size: 2.6rem }
.lifeline > span { position: absolute }

.taken { inset-block: 0; min-inline-size: 2px; background: var(--highlight) }

/* A life fades out at an end that isn't known. */
.lived {
  --ink: #8a7658;
  inset-block: calc(50% - 3px);
  border-radius: 3px;
  background: linear-gradient(to right, var(--start, var(--ink)), var(--ink) 40% 60%, var(--end, var(--ink)));
}

.open-start { --start: transparent }
.open-end { --end: transparent }

.dot {
  inset-block-start: 50%;
  inline-size: 0.8rem;
  block-size: 0.8rem;
  translate: -50% -50%;
  border: 2px solid var(--card);
  border-radius: 50%;
  background: var(--standing);
}
