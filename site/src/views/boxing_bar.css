.hint { margin: 0; padding: 0.4rem 0.7rem; border-radius: var(--radius); background: var(--highlight); font-size: 0.85rem }
