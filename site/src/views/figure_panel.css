header { --face-width: 4.6rem; display: flex; align-items: start; gap: 0.8rem }
.who { flex: 1; display: grid; gap: 0.25rem; justify-items: start; min-inline-size: 0 }
.who h3 { margin: 0; font-size: 1.25rem }
.who p { margin: 0; color: var(--muted-foreground); font-size: 0.85rem }
.who .tag { font-size: 0.8rem; vertical-align: 0.15em }

.stepper { --gap: 0; margin: -0.5rem -0.5rem -0.6rem }
