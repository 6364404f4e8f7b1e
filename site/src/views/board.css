/* It's as wide as the mount, which is the container that these sizes are measured against. */
.board {
  position: relative;
  inline-size: 100cqi;
  aspect-ratio: 3 / 2;
  overflow: hidden;
  user-select: none;
}

/* An old lens darkens the corners. */
.board::before {
  content: "";
  position: absolute;
  inset: 0;
  box-shadow: inset 0 0 12cqi hsl(25 50% 12% / 45%);
}

.box {
  position: relative;
  min-inline-size: 0;
  min-block-size: 0;
  padding: 0;
  border: clamp(1px, 0.32cqi, 3px) solid var(--standing);
  border-radius: 4px;
  box-shadow: 0 0 0 1px #fff9;
  background: none;
  cursor: pointer;
}

.box[data-standing="unknown"] { border-style: dashed; box-shadow: 0 0 0 1px #0004 }
.box:hover { background: #fff2 }
.box[aria-pressed="true"] { z-index: 1; box-shadow: 0 0 0 3px #fff, 0 0 0 200cqi #2a1a0a40 }

/* A number hangs under the middle of its box, and slides in just as far as an edge makes it. */
.tag {
  position: absolute;
  inset-block-start: 100%;
  inset-inline-start: 50%;
  translate:
    clamp(2px - var(--room-left), -50%, var(--room-right) - 100% - 2px)
    min(-12%, var(--room-below) - 100% - 2px);
  font-size: clamp(0.5rem, 1.75cqi, 0.85rem);
}

.threads { position: absolute; inset: 0; inline-size: 100%; block-size: 100%; pointer-events: none }
.threads path { fill: none; stroke: #d32f2f; stroke-width: 3.5; filter: drop-shadow(0 0 1.5px #fff) }
