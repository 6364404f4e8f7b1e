.people { max-inline-size: 72rem; margin-inline: auto }
.register { padding: 0.5rem 1.2rem; background: var(--background); box-shadow: var(--lift) }
.people :global(td) { padding-block: 0.3rem; vertical-align: middle }
.people strong { font: 600 1.05rem var(--font-heading) }
.changes { display: flex; justify-content: end; gap: 0.15rem }
.changes button { margin-inline: 0 }
.other-name { display: block; color: var(--muted-foreground) }

.faces { --face-width: 2.2rem; display: flex; flex-wrap: wrap; gap: 0.55rem }
.faces button { position: relative; padding: 0 }
.faces .tag { position: absolute; inset: auto -0.35rem -0.15rem auto; padding: 0; font-size: 0.58rem }
