.record { margin: 0; color: var(--muted-foreground); font-size: 0.85rem; white-space: pre-line }
.record::first-line { color: var(--foreground); font: 600 1.05rem var(--font-heading) }
