form { gap: 0.6rem }
.hint { margin: -0.3rem 0 0; color: var(--muted-foreground); font-size: 0.8rem }
.segmented { display: flex; inline-size: 100% }
.segmented button { flex: 1 }
