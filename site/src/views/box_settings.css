footer { --gap: 0.4rem; padding-block-start: 0.8rem; border-block-start: 1px solid var(--border) }
select { inline-size: auto; min-block-size: 2rem; padding-block: 0; font-size: 0.85rem }
