.sources { max-inline-size: 40rem; margin-block-start: 2rem }
.list, .empty { padding-inline: 1.2rem; background: var(--background); box-shadow: var(--lift) }
.list b { font: 600 1.05rem var(--font-heading); overflow-wrap: anywhere }
