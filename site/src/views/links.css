.row { --gap: 0.3rem }
.appearances { --face-width: 3.6rem; display: flex; flex-wrap: wrap; gap: 0.5rem; margin-block-end: 0.5rem }
.appearance { display: grid; justify-items: center; gap: 0.15rem; padding: 0 }
.appearance small { color: var(--muted-foreground); font-size: 0.72rem }
