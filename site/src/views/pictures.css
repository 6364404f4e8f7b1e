.pictures {
  display: grid;
  grid-template-columns: 10.5rem minmax(0, 1fr) clamp(21rem, 27vw, 27rem);
  gap: 1.25rem;
  align-items: start;
}

.picture { display: grid; gap: 0.7rem; min-inline-size: 0 }
.picture > header { display: flex; flex-wrap: wrap; align-items: center; gap: 0.4rem }
.picture h2 { margin: 0 auto 0 0; font-size: 1.45rem; overflow-wrap: anywhere }

/* These go under the picture, since they'd cover the number of a box in its corner. */
.mount :global(.zoomable-buttons) { position: static; justify-content: end; margin-block-start: clamp(4px, 0.6vw, 8px) }

.date { color: var(--muted-foreground); font-weight: 400; white-space: nowrap }

.empty { grid-column: span 2; padding-block: 5rem }

.panel {
  display: grid;
  grid-template-columns: minmax(0, 1fr);
  gap: 1rem;
  padding: 1rem;
  border: 1px solid var(--rule);
  border-radius: var(--radius);
  background: var(--card);
  font-size: 0.9rem;
  overflow-wrap: anywhere;
}

.words { display: grid; gap: 0.4rem; justify-items: start }

.sample-note {
  margin: 0;
  padding-block-start: 0.8rem;
  border-block-start: 1px solid var(--border);
  color: var(--muted-foreground);
  font-size: 0.85rem;
}

.legend {
  display: flex;
  flex-wrap: wrap;
  gap: 0.3rem 1rem;
  margin: 0;
  padding: 0;
  list-style: none;
  color: var(--muted-foreground);
  font-size: 0.8rem;
}

.legend li { display: flex; align-items: center; gap: 0.35rem; margin: 0 }
.legend .tag { block-size: 1.6em; padding: 0; font-size: 0.7rem }

@media (max-width: 1100px) {
  .pictures { grid-template-columns: minmax(0, 1fr) 21rem; gap: 1rem }
  .pictures > :global(.shelf), .empty { grid-column: 1 / -1 }
}

/* On a phone the panel goes between the picture and its caption, where a tap on a box shows it. */
@media (max-width: 760px) {
  .pictures { grid-template-columns: minmax(0, 1fr); gap: 0.6rem }
  .picture { display: contents }
  .picture h2 { flex-basis: 100%; font-size: 1.2rem }
  .legend { column-gap: 0.6rem; font-size: 0.72rem }
  .words { order: 1 }
}
