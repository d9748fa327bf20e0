@import "stet/look";

@palette { color: #f2b441 }

:root {
  --radius: 10px;
  --font-size: 15px;
  --font-heading: "Iowan Old Style", "Palatino Linotype", Palatino, Georgia, "Liberation Serif", serif;
  --linen: #fff4dc;
  --dim: #c3bde4;
  --candle: #ffd68c;
  --held: #8fe3c0;
  --missed: #ff7078;
  --too-late: #9aa3bd;
  color-scheme: dark;
  background: #11103a;
}

body { background: none }

main {
  display: grid;
  grid-template:
    "stage header" auto
    "stage side" 1fr
    / minmax(0, 1fr) 27rem;
  gap: 0.6rem 2rem;
  max-width: 78rem;
  min-height: 100dvh;
  margin-inline: auto;
  padding-inline: 2rem;
  background: none;
  color: var(--linen);
}

.sky {
  position: fixed;
  inset: 0;
  z-index: -1;
  width: 100%;
  height: 100%;
  object-fit: cover;
}

main > header { grid-area: header; padding-top: 1.5rem }
main > header .row { flex-wrap: nowrap; justify-content: space-between }
main > header .icon { background: none; color: var(--linen) }
h1 { margin: 0; font-size: 2rem; font-weight: 400; font-style: italic; letter-spacing: 0 }

.night, .recurring {
  flex-shrink: 1;
  margin-inline-start: -0.6rem;
  padding-inline: 0.6rem;
  color: var(--linen);
  font-weight: 400;
  text-align: start;
  white-space: normal;
}

/* The dialogs that list the nights and the recurring dreams. */
.chooser {
  width: min(50rem, 100vw - 1.5rem);
  max-width: none;
  background: #171340;
  color: var(--linen);
}

.chooser header { display: flex; justify-content: space-between; align-items: center }
.chooser h2 { margin: 0; font: 400 1.6rem var(--font-heading) }
.chooser .aside { margin-block: 0 1rem }
.choices { display: grid; grid-template-columns: repeat(auto-fill, minmax(14rem, 1fr)); gap: 0.5rem }

.choices button {
  display: grid;
  grid-template-columns: auto 1fr;
  align-content: center;
  align-items: center;
  gap: 0.1rem 0.7rem;
  padding: 0.7rem 0.8rem;
  border: 1px solid rgb(205 195 255 / 0.2);
  border-radius: var(--radius);
  text-align: start;
}

.choices button:enabled:hover { background: rgb(205 195 255 / 0.12) }
.choices button[aria-current="true"] { border-color: var(--candle) }
.choices svg { grid-row: span 2; color: var(--dim); font-size: 1.3rem }
.choices b { font-size: 0.9rem; font-weight: 600 }
.choices small { color: var(--dim) }
.choices :is(.won, .due) :is(svg, small) { color: var(--candle) }

/* The stage keeps the canvas's shape, so that what lies over it can be placed by percentages. */
.stage {
  grid-area: stage;
  position: sticky;
  top: var(--strip);
  place-self: start center;
  width: min(100%, (100dvh - var(--strip)) * 640 / 760);
  margin-block: var(--strip) 0;
  aspect-ratio: 640 / 760;
  --strip: 0px;
}

/* "Not saved" has a strip of its own along the stair, so it's in view with it and covers nothing. */
.stage:has(.unsaved) { --strip: 1.6rem }

.unsaved {
  position: absolute;
  inset: auto 0 100%;
  width: fit-content;
  margin: 0 auto;
  padding-inline: 0.7rem;
  border: 1px solid;
  border-radius: 1rem;
  background: var(--candle);
  color: #171340;
  font: 600 0.85rem/1.25rem var(--font-sans);
}

.stage canvas { display: block; width: 100%; height: 100% }

.stage:focus { outline: none }
.landing { position: absolute; padding: 0; border-radius: 1rem; cursor: pointer; background: none }
.landing:focus-visible { outline: 2px solid var(--candle) }

.side-panels { grid-area: side; display: flex; flex-direction: column; gap: 1rem; padding-bottom: 1.5rem }

.panel {
  display: flex;
  flex-direction: column;
  gap: 0.7rem;
  padding: 1.1rem 1.25rem;
  border: 1px solid rgb(205 195 255 / 0.16);
  border-radius: 1rem;
  background: rgb(13 10 40 / 0.72);
}

.panel p { margin: 0; line-height: 1.5 }

/* The story keeps its height, so that the map doesn't jump about beneath it. */
.story { flex: none; min-height: 20.5rem; scroll-margin-top: 0.5rem }
.story > .row { margin-top: auto }
.story:focus { outline: none }
.story h2 { margin: 0; font: 400 1.6rem/1.15 var(--font-heading) }
.aside { color: var(--dim) }

.eyebrow {
  color: var(--candle);
  font: 600 0.72rem/1.4 var(--font-sans);
  letter-spacing: 0.12em;
  text-transform: uppercase;
}

.rules { display: grid; gap: 0.35rem; margin: 0; padding-inline-start: 1.1rem; color: var(--dim) }
.rules b { color: var(--linen); font-weight: 600 }

/* A notice lies over the bed, where there's nothing to click. */
.toasts { --toasts-inset: auto auto 0.5rem 0.5rem }

/* The only toast has an OK of its own. */
.toast .toast-dismiss { display: none }

/* The jolt is one shake and one soft flash. */
@media (prefers-reduced-motion: no-preference) {
  .jolted :is(.stage, .side-panels, h1) { animation: shake 0.55s ease-out }

  .jolted::after {
    content: "";
    position: fixed;
    inset: 0;
    background: #dfeaff;
    opacity: 0;
    pointer-events: none;
    animation: flash 0.65s ease-out;
  }
}

@keyframes shake {
  0% { translate: 0 26px }
  20% { translate: -5px -15px }
  42% { translate: 4px 8px }
  66% { translate: -2px -3px }
}

@keyframes flash { from { opacity: 0.55 } }

/* A move takes its color from what the player has been told of it, and from nothing else. */
[data-verdict="held"] { --verdict: var(--held) }
[data-verdict="missed"] { --verdict: var(--missed) }
[data-verdict="too_late"] { --verdict: var(--too-late) }

.moves { display: grid; grid-template-columns: repeat(5, 1fr); gap: 0.4rem }

.moves button {
  display: grid;
  gap: 0;
  justify-content: center;
  justify-items: center;
  padding: 0.35rem 0;
  border: 1px solid rgb(205 195 255 / 0.3);
  border-radius: var(--radius);
  color: var(--verdict, var(--linen));
  white-space: nowrap;
}

.moves button[data-verdict] { border-style: dashed }
.moves button[aria-pressed="true"] { border-color: var(--candle); background: rgb(255 214 140 / 0.18) }
.moves small { color: inherit }

.reading { min-height: 3em }
.lines ~ .reading { min-height: 0 }
.reading b { font-weight: 600 }
.reading .held { color: var(--held) }
.reading .missed { color: var(--missed) }
.reading .too_late { color: #c9d1ea }

.note { padding-inline-start: 0.7rem; border-inline-start: 2px solid var(--missed) }

.story button:not(.primary, .ghost, .plain) {
  border-color: rgb(205 195 255 / 0.3);
  background: rgb(205 195 255 / 0.08);
}

.story button:not(.primary, .plain):enabled:hover { background: rgb(205 195 255 / 0.2) }
.tries { display: grid; gap: 0.35rem }
.tries:empty { display: none }
.tries button { flex-wrap: wrap; row-gap: 0; justify-content: space-between; width: 100% }
.tries span { color: var(--missed); font-weight: 400 }

.leave { align-self: start; margin-top: auto; margin-inline-start: -0.6rem; padding-inline: 0.6rem }
.row + .leave { margin-top: 0 }

.tally { display: flex; gap: 2.5rem; margin: 0 }
.tally dt { color: var(--dim); font-size: 0.8rem }
.tally dd { margin: 0; font: 1.8rem/1.2 var(--font-heading) }

/* The panels have the window's height between them. map.css has this query too. */
@media (width > 56rem) and (height >= 37.5rem) {
  main { height: 100dvh; grid-template-rows: auto minmax(0, 1fr) }
  .side-panels { padding-bottom: 1rem }
}

/* In a low window, the map needs the room more than the title does. */
@media (width > 56rem) and (height < 45rem) {
  main > header { padding-top: 0.25rem }
  h1 { font-size: 1.4rem }
}

@media (max-width: 56rem) {
  main {
    grid-template: "header" auto "stage" auto "side" 1fr / minmax(0, 1fr);
    gap: 0.25rem;
    max-width: 36rem;
    padding-inline: 0.75rem;
  }

  main > header { padding-top: 0.75rem }
  h1 { font-size: 1.4rem }
  .panel { gap: 0.5rem; padding: 0.9rem }
  .story { min-height: 17rem }
  .story h2 { font-size: 1.35rem }
  .moves { gap: 0.25rem }

  /* A list comes and goes as you look for the missed step, and mustn't push the buttons about. */
  .lines:has(+ .moves) { order: 1 }
}

/* A phone that's held upright. The stair scrolls away, and its foot is the last of it to go. */
@media (max-width: 56rem) and (aspect-ratio < 3 / 2) {
  .stage {
    position: relative;
    top: 0;
    width: min(100%, 62dvh * 640 / 760);
    margin-block: 0 var(--strip);
  }

  .unsaved { inset: 100% 0 auto }
}

/* A phone that's held sideways. */
@media (max-width: 56rem) and (min-aspect-ratio: 3 / 2) {
  main {
    grid-template:
      "stage header" auto
      "stage side" 1fr
      / minmax(0, calc(100dvh * 640 / 760)) minmax(16rem, 1fr);
    column-gap: 0.75rem;
    max-width: none;
  }

  .moves { grid-template-columns: repeat(auto-fill, minmax(3.5rem, 1fr)) }

  /* The bed is too small to hold a notice, and the card can be scrolled out from under one. */
  .toasts { --toasts-inset: auto 0.5rem 0.5rem auto; max-width: 46vw }
}
