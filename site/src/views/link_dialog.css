.linking { inline-size: min(52rem, 100vw - 1.5rem); max-inline-size: none }
.linking[open] { display: flex; flex-direction: column; gap: 1rem }
.linking > * { margin: 0 }

.comparison { --face-width: clamp(4rem, 14vw, 6.5rem); display: flex; flex-wrap: wrap; align-items: center; gap: 0.7rem }
.words { flex: 1 1 15rem; margin-inline-start: 0.5rem }
.words h2 { margin: 0 0 0.2rem; font-size: 1.35rem }
.words :global(p) { margin: 0; min-block-size: 2.8em; font-size: 0.9rem; line-height: 1.4 }

.blank {
  display: grid;
  place-items: center;
  inline-size: var(--face-width);
  aspect-ratio: 5 / 6;
  border: 2px dashed var(--rule);
  color: var(--muted-foreground);
  font: 2rem var(--font-heading);
}

.choices { min-block-size: 0; overflow-y: auto }
.choices section { padding-block-end: 0.8rem }
.faces { --face-width: 3.6rem; display: grid; grid-template-columns: repeat(auto-fill, minmax(4.3rem, 1fr)) }

.choice { display: grid; align-content: start; justify-items: center; gap: 0.25rem; padding: 0.3rem 0.1rem; border-radius: var(--radius) }
.choice small { font-size: 0.68rem; line-height: 1.15; text-align: center; overflow-wrap: anywhere }
.choice:hover { background: var(--muted) }
.choice[aria-pressed="true"] { background: var(--highlight) }
.unlikely :global(.face) { opacity: 0.35 }
