.map { min-height: 15rem }
header { display: flex; justify-content: space-between; align-items: baseline }
h2 { margin: 0 }

.scroller { flex: 1 0 auto; margin: -0.5rem; padding-block: 0.25rem; overflow-x: auto }
.scroller > p { padding: 0.25rem 0.75rem }
.chart { position: relative }

.numbers {
  position: sticky;
  top: 0;
  z-index: 1;
  flex: none;
  margin: -0.25rem -0.5rem 0;
  overflow: hidden;
  border-radius: 0.4rem;
  background: #221d52;
  color: var(--dim);
  font-size: 0.8rem;
  line-height: 1.25rem;
}

.numbers > div { position: relative; height: 1.25rem }
.numbers > div > * { position: absolute; translate: -50% }
.numbers small { font-size: 0.65rem; line-height: inherit }

svg { position: absolute; width: 100%; height: 100% }
path { fill: none; stroke: #4c4680; stroke-width: 2; vector-effect: non-scaling-stroke }
path.walked { stroke: var(--candle) }

button, .sign {
  position: absolute;
  display: grid;
  place-content: center;
  width: 26px;
  height: 26px;
  min-height: 0;
  padding: 0;
  translate: -50% -50%;
  border-radius: 50%;
}

button {
  border: 2px solid var(--verdict, var(--linen));
  background: #191540;
  color: var(--verdict, var(--linen));
  font-size: 0.8rem;
  font-weight: 600;
  opacity: 1;
  scroll-margin-top: 1.5rem;
}

button:disabled { filter: brightness(0.6) }
button[data-verdict="held"] { background: var(--held); color: #10263a }
button[data-verdict="missed"] { background: var(--missed); color: #2a0a18; border-radius: 6px }
button[data-verdict="too_late"] { border-style: dotted }
button[aria-current="step"] { box-shadow: 0 0 12px 2px rgb(255 214 140 / 0.6) }
button[aria-pressed="true"], button:enabled:hover { outline: 2px solid var(--candle); outline-offset: 2px }

.sign { color: var(--candle) }
.sign:first-of-type { background: #191540 }
.sign.shadows { color: #c49bff }

.legend { display: flex; flex-wrap: wrap; gap: 0.1rem 0.9rem; color: var(--dim); font-size: 0.8rem }
.legend :first-child { width: 100% }

.legend [data-verdict]::before {
  content: "";
  display: inline-block;
  width: 0.7em;
  height: 0.7em;
  margin-inline-end: 0.4em;
  border-radius: 50%;
  background: var(--verdict);
}

.legend [data-verdict="missed"]::before { border-radius: 2px }
.legend [data-verdict="too_late"]::before { background: none; outline: 2px dotted var(--verdict); outline-offset: -2px }

/* Where both panels fit beside the stair, the map scrolls in the room that the card leaves. */
@media (width > 56rem) and (height >= 37.5rem) {
  .map { min-height: 11rem }
  .scroller { flex-shrink: 1; min-height: 0 }
  .numbers, .scroller { scrollbar-gutter: stable; scrollbar-width: thin }
}
