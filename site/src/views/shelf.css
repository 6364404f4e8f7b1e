.shelf {
  display: flex;
  flex-direction: column;
  gap: 0.25rem;
  max-block-size: calc(100dvh - 5rem);
  overflow: auto;
  padding: 2px;
  scrollbar-width: thin;
}

.thumbnail {
  position: relative;
  flex: none;
  display: grid;
  align-content: start;
  gap: 0.1rem;
  padding: 0.5rem;
  border-radius: var(--radius);
  text-align: start;
  line-height: 1.25;
}

.thumbnail:hover { background: var(--muted) }
.thumbnail[aria-current="true"] { background: var(--card); box-shadow: 0 0 0 2px var(--primary) }
.thumbnail strong { font: 600 0.9rem / 1.2 var(--font-heading); overflow-wrap: anywhere }
.progress { color: var(--muted-foreground); font-size: 0.75rem }

.miniature {
  aspect-ratio: 3 / 2;
  content-visibility: auto;
  margin-block-end: 0.3rem;
  border: 3px solid var(--mount);
  box-shadow: var(--lift);
}

.flag {
  position: absolute;
  inset: 0.2rem 0.2rem auto auto;
  padding: 0.1rem 0.4rem;
  border-radius: 1rem;
  background: #c62828;
  color: #fff;
  font-size: 0.68rem;
  font-weight: 600;
}

.add { flex: none; align-self: center }

@media (max-width: 1100px) {
  .shelf { flex-direction: row }
  .thumbnail { grid-template-columns: 4.2rem auto; gap: 0 0.5rem; padding: 0.35rem 0.6rem 0.35rem 0.35rem }
  .thumbnail strong { align-self: end; max-inline-size: 12rem }
  .miniature { grid-row: span 2; margin: 0; border-width: 2px }
  .flag { inset: auto auto 0.1rem 0.1rem; font-size: 0.6rem }
}
