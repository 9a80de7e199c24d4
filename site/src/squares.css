.squares { --side: 1.85rem; display: inline-flex; flex-wrap: wrap; gap: calc(var(--side) / 5) calc(var(--side) / 2.5) }
.squares.large { --side: clamp(2.1rem, 9vw, 3.25rem) }

.entry { position: relative; display: inline-flex; flex-wrap: wrap; padding: 1px 0 0 1px }
.entry.hyphenated::after {
  content: "";
  position: absolute;
  inset: 50% auto auto calc(100% + var(--side) / 10);
  width: calc(var(--side) / 5);
  border-top: 2px solid var(--foreground);
}

/* Neighbors share a line, as they do in a grid. */
.square {
  display: grid;
  place-items: center;
  width: var(--side);
  height: var(--side);
  margin: -1px 0 0 -1px;
  border: 1px solid var(--grid-line);
  background: var(--word-tint, var(--card));
  color: var(--foreground);
  font: 600 calc(var(--side) * 0.56) / 1 var(--font-sans);
}
.square[data-verdict=right] { background: var(--success-soft); color: var(--success) }
.square[data-verdict=wrong] { background: var(--destructive-soft); color: var(--destructive); text-decoration: line-through }

/* The spaces carry the line past the letter, so that it can't be taken for the bar of an E. */
.square.struck::before, .square.struck::after { content: "\a0" }
.square.struck { grid-auto-flow: column; place-content: center; border-style: dashed; font-weight: 400; text-decoration: line-through 2px var(--destructive) }
