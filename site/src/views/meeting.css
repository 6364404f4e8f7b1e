.meeting { max-inline-size: 72rem; margin-inline: auto }

.sheet {
  display: grid;
  grid-template-columns: minmax(0, 4fr) minmax(0, 3fr);
  gap: 1.2rem 2.5rem;
  margin-block-end: 1.5rem;
  padding: clamp(0.9rem, 3vw, 2.2rem);
  background: var(--card);
  box-shadow: var(--lift);
  overflow-wrap: anywhere;
}

.plate { display: grid; align-content: start; gap: 0.9rem }
.plate h3 { margin: 0; font-size: 1.4rem }

.questions { margin: 0 0 1.2rem; padding-inline-start: 1.6rem; font-family: var(--font-heading) }
.questions strong { font-size: 1.05rem }
.questions small { display: block; color: var(--muted-foreground); font: 0.8rem / 1.4 var(--font-sans) }

/* The room under each question is for writing its answer. */
.questions li { margin: 0 0 0.6rem; padding-block-end: 1.1rem; border-block-end: 1px dotted var(--rule); break-inside: avoid }

.rejected { margin: 0; padding-inline-start: 1.1rem; font-size: 0.85rem }

@media screen and (max-width: 860px) {
  .sheet { grid-template-columns: minmax(0, 1fr) }
}

@media print {
  .sheet { display: block; margin: 0; padding: 0; box-shadow: none }
  .sheet + .sheet { break-before: page }
  .plate { margin-block-end: 1.2rem; break-inside: avoid }
  .mount { inline-size: 13cm }
  .questions { columns: 2; column-gap: 2.5rem }
}
