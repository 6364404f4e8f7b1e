.preview { position: relative; display: grid; place-items: center; aspect-ratio: 3 / 2; background: var(--muted); text-align: center }
.preview > :global(.print) { position: absolute }
.preview button { position: absolute; inset: auto 0.5rem 0.5rem auto; background: var(--card) }
