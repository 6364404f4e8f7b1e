.rejections { display: grid; gap: 0.5rem; margin: 0; padding: 0; list-style: none; font-size: 0.85rem }
.rejections li { margin: 0 }
.rejections s { font-weight: 600 }
.reason { display: block; color: var(--muted-foreground) }
.overruled { color: var(--alarm); font-weight: 600 }
