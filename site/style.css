@import "stet/look";

@palette { color: #2f5d62; gray: warm }

:root {
  --font-heading: "Iowan Old Style", "Palatino Linotype", Palatino, Georgia, "Liberation Serif", serif;
  --radius: 6px;
  --paper: #f4eee2;
  --mount: #fffcf4;
  --highlight: #f3df9f;
  --rule: #c9bba0;
  --alarm: #a51d1d;
  --lift: 0 1px 2px #2a1a0a40, 0 4px 14px #2a1a0a20;
}

@media screen and (prefers-color-scheme: dark) {
  :root { --paper: #1b1815; --mount: #d9cfba; --highlight: #5a4a1c; --rule: #4a4136; --alarm: #ff9d94 }
}

@media screen {
  html, body { background: var(--paper) }
}

h2, h3 { font-family: var(--font-heading); letter-spacing: 0 }

.page { max-inline-size: 100rem; margin-inline: auto; padding: 0 clamp(0.75rem, 1.6vw, 1.5rem) 3rem }

.masthead {
  display: flex;
  flex-wrap: wrap;
  align-items: center;
  gap: 0.25rem 1.5rem;
  margin-block-end: 1rem;
  padding-block: 0.6rem;
  border-block-end: 3px double var(--rule);
}

.masthead h1 { margin: 0; font-size: 1.35rem; font-style: italic; letter-spacing: 0 }

.masthead [role="tablist"] { margin: 0; border: 0; box-shadow: none }
main [role="tabpanel"] { margin: 0; padding: 0 }

.screen-header { display: flex; flex-wrap: wrap; align-items: center; gap: 0.5rem; margin-block-end: 1rem }
.screen-header hgroup { flex: 1 1 20rem }
.screen-header h2 { margin: 0; font-size: 1.45rem }

/* The card that a picture is pasted on. */
.mount { container-type: inline-size; padding: clamp(4px, 1vw, 12px); background: var(--mount); box-shadow: var(--lift) }

.tools { --gap: 0.15rem; margin-inline-start: auto }
.page > .alert { margin-block-end: 1rem }
.page > .unsaved { position: sticky; inset-block-start: 0; z-index: 5 }
.pair { display: grid; grid-template-columns: repeat(2, minmax(0, 1fr)); gap: 0.6rem }
.problem { margin: 0; color: var(--alarm); font-size: 0.85rem }

.eyebrow {
  margin: 0 0 0.5rem;
  color: var(--muted-foreground);
  font: 600 0.72rem var(--font-sans);
  letter-spacing: 0.07em;
  text-transform: uppercase;
}

/* How far a figure's naming has got. Each has a sign as well as a color. */
[data-standing="confirmed"] { --standing: #1d7446; --standing-ink: #fff; --standing-sign: " ✓" }
[data-standing="suggested"] { --standing: #2563b0; --standing-ink: #fff; --standing-sign: " ?" }
[data-standing="disputed"] { --standing: #c62828; --standing-ink: #fff; --standing-sign: " !" }
[data-standing="unknown"] { --standing: #fffcf4; --standing-ink: #2a1a0a; --standing-sign: "" }

.tag {
  display: inline-block;
  min-inline-size: 1.6em;
  padding: 0 0.45em;
  border-radius: 1em;
  background: var(--standing);
  box-shadow: 0 0 0 1px #0003;
  color: var(--standing-ink);
  font: 700 1em / 1.55 var(--font-sans);
  text-align: center;
  white-space: nowrap;
}

.tag::after { content: var(--standing-sign) / "" }

dialog h2 { margin: 0; font-size: 1.35rem }
dialog footer .remove { margin-inline-end: auto; color: var(--alarm) }

/* A question's list has a line for each item, and scrolls between the heading and the buttons. */
dialog.confirm p { max-block-size: 55dvh; margin-block-start: 0.6rem; overflow-y: auto; white-space: pre-line }

@media print {
  .page { padding: 0; print-color-adjust: exact }
  .masthead, .screen-header, .page > .unsaved { display: none }
}
