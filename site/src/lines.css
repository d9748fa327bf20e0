.lines { display: grid; gap: 0.35rem; margin: 0; padding: 0 }

li {
  display: flex;
  align-items: center;
  gap: 0.5rem;
  margin: 0;
  padding: 0.35rem 0.6rem;
  border: 1px solid transparent;
  border-radius: var(--radius);
  background: rgb(205 195 255 / 0.08);
}

li[aria-current="true"] { border-color: var(--candle) }
li :global(svg) { flex: none; color: var(--missed) }
.sleepers :global(svg) { color: var(--held) }
small { margin-inline-start: auto; color: var(--candle); white-space: nowrap }

/* The map gets what room the card leaves it. */
.over-map { gap: 2px }
.over-map li { padding-block: 1px }
