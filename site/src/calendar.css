.night {
  flex-shrink: 1;
  margin-inline-start: -0.6rem;
  padding-inline: 0.6rem;
  color: var(--linen);
  font-weight: 400;
  text-align: start;
  white-space: normal;
}

.calendar {
  width: min(50rem, 100vw - 1.5rem);
  max-width: none;
  background: #171340;
  color: var(--linen);
}

header { display: flex; justify-content: space-between; align-items: center }
h2 { margin: 0; font: 400 1.6rem var(--font-heading) }
p { margin-block: 0 1rem }
.nights { display: grid; grid-template-columns: repeat(auto-fill, minmax(14rem, 1fr)); gap: 0.5rem }

.nights button {
  display: grid;
  grid-template-columns: auto 1fr;
  align-content: center;
  align-items: center;
  gap: 0.1rem 0.7rem;
  padding: 0.7rem 0.8rem;
  border: 1px solid rgb(205 195 255 / 0.2);
  border-radius: var(--radius);
  text-align: start;
}

.nights button:hover { background: rgb(205 195 255 / 0.12) }
.nights button[aria-current="true"] { border-color: var(--candle) }
.nights :global(svg) { grid-row: span 2; color: var(--dim); font-size: 1.3rem }
.nights .won :global(svg), .won small { color: var(--candle) }
b { font-size: 0.9rem; font-weight: 600 }
small { color: var(--dim) }
