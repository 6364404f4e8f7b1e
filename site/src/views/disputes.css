h3 { margin: 0; font-size: 1.2rem }
p { margin: 0; font-size: 0.85rem }

.dispute { display: grid; gap: 0.15rem; padding-inline-start: 0.7rem; border-inline-start: 3px solid #c62828 }
.dispute h4 { margin: 0 0 0.15rem; font: 600 1rem / 1.3 var(--font-heading) }

.side {
  display: flex;
  align-items: center;
  justify-content: start;
  gap: 0.6rem;
  padding: 0.25rem;
  border-radius: var(--radius);
  text-align: start;
  line-height: 1.3;
}

.side:hover { background: var(--muted) }
.side b { font-weight: 500 }
.side small { display: block; color: var(--muted-foreground) }
