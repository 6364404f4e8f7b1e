.caption {
  display: grid;
  gap: 0.4rem;
  font: 1rem / 1.55 var(--font-heading);
  overflow-wrap: anywhere;
}

.caption p { margin: 0 }
.caption span { font-weight: 600 }
.caption small { color: var(--muted-foreground); font-weight: 400 }
.caption .unconfirmed { font-weight: 400 }

@media screen {
  .caption .chosen { border-radius: 3px; background: var(--highlight) }
}
