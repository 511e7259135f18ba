@import "stet/look";

@palette { color: #8f9dff }

:root {
  --radius: 12px;
  /* The page lies on night, a dialog on dusk and a toast on twilight. index.html has night too. */
  --night: #0e0c2c;
  --dusk: #1b1848;
  --twilight: #2b2670;
  --ink: #f3f0ff;
  --soft-ink: #b7b3e0;
  --glass: rgb(255 255 255 / 0.06);
  --glass-edge: rgb(255 255 255 / 0.14);
  --gold: #ffcb5c;
  --rose: #ff8db8;
  --font-heading: "Iowan Old Style", "Palatino Linotype", Palatino, Georgia, serif;
  background: var(--night);
}

/* The page */

.page {
  display: grid;
  grid-template-rows: auto 1fr;
  min-height: 100dvh;
  color: var(--ink);
  background:
    radial-gradient(60rem 44rem at 32% 46%, rgb(84 62 190 / 0.42), transparent 70%),
    radial-gradient(50rem 34rem at 100% 100%, rgb(20 130 170 / 0.26), transparent 70%),
    radial-gradient(40rem 26rem at 90% -5%, rgb(200 70 160 / 0.18), transparent 70%),
    var(--night);
}

.page > header {
  display: flex;
  align-items: center;
  gap: 0.25rem;
  padding: 0.75rem 1.5rem;
}

h1, h2 { font-family: var(--font-heading) }

h1 {
  margin: 0 auto 0 0;
  font-size: 1.35rem;
  font-style: italic;
  font-weight: 500;
  color: transparent;
  background: linear-gradient(90deg, #ffdd94, #ff9cc2, #8fd2ff, #9af2cc) text;
}

main {
  --stage-size: min(100dvh - 5.5rem, 100vw - 29rem, 54rem);
  display: grid;
  grid-template:
    "stage ." 1fr
    "stage heading" auto
    "stage advice" auto
    "stage cycle" auto
    "stage maps" auto
    "stage forecast" auto
    "stage controls" auto
    "stage ." 1fr
    / max(var(--stage-size), 18rem) minmax(0, 24rem);
  gap: 0.9rem 2.5rem;
  place-content: center;
  padding: 0 1rem 1rem;
}

button:not(.primary, .ghost, .plain) {
  color: var(--ink);
  background: var(--glass);
  border-color: var(--glass-edge);
}

button:not(.primary, .ghost, .plain, :disabled):hover { background: var(--glass-edge) }

/* The bubble */

.stage { grid-area: stage; align-self: center; position: relative }

canvas {
  display: block;
  width: 100%;
  aspect-ratio: 1;
  cursor: grab;
  touch-action: pan-y pinch-zoom;
  user-select: none;
  -webkit-tap-highlight-color: transparent;
}

canvas.aiming { cursor: pointer }

.ending {
  position: absolute;
  inset: 0;
  display: grid;
  place-content: center;
  justify-items: center;
  gap: 0.3rem;
  text-align: center;
  animation: appear 0.4s;
}

.ending h2 { margin: 0; font-size: clamp(2.2rem, 6vw, 4rem); font-style: italic; font-weight: 500; line-height: 1.1 }
.ending p { margin: 0; color: var(--soft-ink); font-size: 1rem }
.ending .stars { font-size: clamp(1.5rem, 4vw, 2.4rem) }
.ending .primary { margin-top: 0.7rem; padding-inline: 1.75rem; min-height: 2.75rem; border-radius: 2rem }

/* Side by side, these reach the rim of a small bubble, which mustn't show through their words. */
.replays { display: flex; gap: 0.4rem; white-space: nowrap }
.replays button:not(:only-child) { margin-top: 0.4rem; padding-inline: 0.6rem; font-size: 0.875rem; border: 1px solid var(--glass-edge); border-radius: 2rem; background: var(--dusk) }
.replays button:not(:only-child):hover { background: var(--twilight) }

@keyframes appear { from { opacity: 0; scale: 0.92 } }

/* The counter and the buttons */

.heading { grid-area: heading; display: grid; grid-template-columns: 1fr auto; align-items: end; gap: 0.6rem }
.heading h2 { display: flex; flex-wrap: wrap; align-items: baseline; column-gap: 0.4rem; margin: 0; font-size: 1.9rem; font-weight: 500; line-height: 1.15 }
.heading span:has(+ small) { width: 100% }
.heading small { font-size: max(0.5em, 0.8rem); color: var(--soft-ink) }
.challenge { font: 600 max(0.5em, 0.8rem) / 1 var(--font-sans); color: var(--gold) }
.par, .counter { margin: 0; color: var(--soft-ink) }
.best { color: var(--gold) }
.counter strong { font-size: 3rem; font-weight: 300; line-height: 1; color: var(--ink) }
.counter.low, .counter.low strong { color: var(--rose) }

.pips { grid-column: 1 / -1; display: flex; justify-content: end; gap: 0.25rem }

.pips span {
  flex: 0 1 1rem;
  aspect-ratio: 1;
  align-self: center;
  border-radius: 50%;
  background: radial-gradient(circle at 35% 30%, rgb(255 255 255 / 0.75), rgb(143 210 255 / 0.45) 45%, rgb(255 141 184 / 0.6));
  box-shadow: inset 0 0 0 1px rgb(235 215 255 / 0.8);
  transition: scale 0.4s, opacity 0.4s;
}

.pips .spent { scale: 0.35; opacity: 0.5 }

/* These keep their height as their words change, so that nothing moves under the pointer. */
.advice, .forecast { margin: 0; min-height: 2lh; line-height: 1.35 }
.advice { grid-area: advice }
.advice.hint { color: var(--gold) }
.forecast { grid-area: forecast; color: var(--soft-ink); font-size: 0.9rem }

@media (hover: none) { .for-mice { display: none } }
@media (hover: hover) { .for-fingers { display: none } }

.controls { grid-area: controls; display: flex; gap: 0.5rem }
.controls button { flex: auto; min-height: 2.75rem; padding-inline: 0.4rem; white-space: nowrap }

/* Stet's notices are light, so their buttons can't have the page's ink. */
#notices button { color: inherit }

.toasts { --toasts-inset: 3.5rem 1rem auto auto }
.toast { color: var(--ink); background: var(--twilight) }
dialog textarea { width: 100%; min-height: 0; color: var(--ink); background: var(--glass); resize: none }

/* The cycle of colors */

.cycle { grid-area: cycle; display: flex; align-items: center; gap: 0.6rem; font-size: 0.85rem; color: var(--soft-ink); white-space: nowrap }
.cycle ol, .cycle li { display: flex; align-items: center; gap: 0.1rem; margin: 0; padding: 0 }
.swatch { display: grid; place-items: center; width: 1.75rem; aspect-ratio: 1; border-radius: 50% }
.mark { width: 50%; height: 50%; fill: rgb(14 12 44 / 0.55) }

/* The maps */

.maps { grid-area: maps; display: grid; gap: 0.7rem }
.maps figure { margin: 0 }
.maps figcaption { display: flex; justify-content: space-between; align-items: baseline; margin: 0 0 0.25rem; font-size: 0.85rem; color: var(--ink) }
.maps small { color: var(--soft-ink); font-size: inherit }

.map {
  --seam: 1px;
  --corner: 9px;
  position: relative;
  display: grid;
  grid-auto-rows: 1fr;
  height: clamp(6rem, 33dvh - 7.5rem, 12rem);
}

.map .cell {
  position: relative;
  min-width: 0;
  min-height: 0;
  padding: 0;
  border-radius: 0;
  background: radial-gradient(circle, rgb(255 255 255 / 0.2) 1.5px, transparent 2.5px);
  touch-action: manipulation;
}

.map .cell:focus-visible { z-index: 1; outline: 2px solid white; outline-offset: 1px; border-radius: var(--corner) }
.after .map { border-radius: var(--corner); background: var(--glass) }

.tile {
  position: absolute;
  inset: var(--seam);
  border: 0 solid white;
  border-radius: var(--corner);
}

.cell .mark { position: absolute; inset: 30%; width: 40%; height: 40% }
.tile.aimed { border-width: 3px }
.tile.joins-up { top: 0; border-top-width: 0; border-top-left-radius: 0; border-top-right-radius: 0 }
.tile.joins-down { bottom: 0; border-bottom-width: 0; border-bottom-left-radius: 0; border-bottom-right-radius: 0 }
.tile.joins-left { left: 0; border-left-width: 0; border-top-left-radius: 0; border-bottom-left-radius: 0 }
.tile.joins-right { right: 0; border-right-width: 0; border-top-right-radius: 0; border-bottom-right-radius: 0 }

.cell.hinted::after {
  content: "";
  position: absolute;
  inset: 50% auto auto 50%;
  height: 68%;
  max-width: 80%;
  aspect-ratio: 1;
  box-sizing: border-box;
  translate: -50% -50%;
  border: 2px solid white;
  border-radius: 50%;
  box-shadow: 0 0 0 1.5px var(--night);
}

.cell.fell::after {
  content: "";
  position: absolute;
  inset: 2px;
  border: 2px solid var(--night);
  border-radius: calc(var(--corner) - 2px);
}

/* This points at the part of the map that's at the front of the bubble. */
.front {
  position: absolute;
  top: calc(100% + 2px);
  translate: -50%;
  border: 5px solid transparent;
  border-top: 0;
  border-bottom-color: var(--soft-ink);
}

/* Dialogs, and the shelf of bubbles */

dialog { width: 32rem; color: var(--ink); background: var(--dusk); border: 1px solid var(--glass-edge) }
dialog::backdrop { background: rgb(8 6 28 / 0.7) }
dialog header { display: flex; justify-content: space-between; align-items: start }
dialog h2 { font-size: 1.6rem; font-weight: 500 }
dialog small, dialog hgroup p { color: var(--soft-ink) }

.help p { color: var(--soft-ink) }
.help strong { color: var(--ink) }
.help .cycle { grid-area: auto }
.help .shortcuts { margin-top: 0.5rem }

.stars { display: inline-flex; gap: 0.1em; line-height: 0; color: rgb(255 255 255 / 0.3) }
.stars svg { width: 1em; height: 1em }
.stars .earned { color: var(--gold) }
.stars .earned svg { fill: currentColor }

.daily { width: 100%; min-height: 3.25rem; font-size: 1rem; text-align: start }
.daily small { margin-left: 0.4rem }
.daily .stars { margin-left: auto }

.levels { display: grid; grid-template-columns: repeat(6, 1fr); gap: 0.6rem }

.levels .level {
  position: relative;
  display: grid;
  place-content: center;
  justify-items: center;
  aspect-ratio: 1;
  border-radius: 50%;
  font-size: 0.7rem;
  background: radial-gradient(circle at 35% 25%, rgb(255 255 255 / 0.12), transparent 55%);
  box-shadow: inset 0 0 0 1px rgb(220 210 255 / 0.35);
  transition: scale 0.15s;
}

.level strong { font-size: 1.25rem; font-weight: 400 }
.levels .level.done { box-shadow: inset 4px 4px 12px rgb(77 184 255 / 0.6), inset -4px -4px 12px rgb(255 112 166 / 0.6) }
.levels .level[aria-current] { outline: 2px solid var(--ink) }
.levels .level:hover, .levels .level:focus-visible { scale: 1.1 }

.under-way { display: grid; place-items: center; flex: none; width: 1.3rem; height: 1.3rem; border-radius: 50%; color: var(--dusk); background: var(--rose) }
.under-way svg { width: 0.8rem; height: 0.8rem; fill: currentColor }
.level .under-way { position: absolute; top: -0.15rem; right: -0.15rem }

.shelf h3 { margin: 0; font-size: 1.15rem; font-weight: 500; font-family: var(--font-heading) }
.shelf section { display: grid; gap: 0.6rem }
small.code { font-family: var(--font-sans); letter-spacing: 0.03em }

.free-play .segmented { display: flex; width: 100%; background: var(--glass) }
.free-play .segmented button { flex: 1; min-height: 2.25rem; background: none }
.free-play .segmented button[aria-pressed="true"] { color: var(--dusk); background: var(--ink) }
.terms { margin: 0; min-height: 3lh; font-size: 0.875rem; color: var(--soft-ink) }
.free-play .primary { min-height: 2.75rem }

.code-form { display: grid; grid-template-columns: 1fr auto; align-items: end; gap: 0.5rem }
.code-form button { align-self: end }
.code-form input { color: var(--ink); background: var(--glass) }
.refusal { grid-column: 1 / -1; margin: 0; font-size: 0.875rem; color: var(--rose) }

.my-list p { margin: 0; font-size: 0.875rem; color: var(--soft-ink) }
.my-list ul { display: grid; gap: 0.35rem; margin: 0; padding: 0; list-style: none }
.my-list li { margin: 0 }
.my-list li button { width: 100%; min-height: 2.75rem; text-align: start }
.my-list li button[aria-current] { border-color: var(--ink) }
.my-list small { margin-left: 0.4rem; font-size: 0.875rem }
.my-list .stars { margin-left: auto }

/* A wide screen has free play and the list beside the numbered bubbles. */

.shelves, .shelves > div { display: grid; gap: 1rem; align-content: start }

@media (min-width: 60rem) {
  dialog.shelf { width: 58rem }
  .shelves { grid-template-columns: 29rem 1fr; gap: 2rem }
}

/* A small screen has the two maps side by side. */

@media (max-width: 52rem), (max-height: 36rem) {
  .page > header { padding: 0.25rem 0.5rem 0 1rem; gap: 0 }
  h1 { font-size: 1.05rem }
  main { gap: 0.4rem 1.5rem; padding-bottom: 0.5rem }
  .heading { gap: 0.3rem }
  .heading h2 { font-size: 1.35rem }
  .counter strong { font-size: 2.2rem }
  .pips span { flex-basis: 0.7rem }
  .advice, .forecast, .ending p { font-size: 0.85rem }
  .controls button { flex: 1; flex-direction: column; gap: 0; padding: 0; font-size: 0.8rem; line-height: 1.2 }
  .swatch { width: 1.4rem }
  .maps { grid-template-columns: 1fr 1fr }
  .maps small { display: none }
  .map { --corner: 5px; height: auto; aspect-ratio: 2 }
  .tile.aimed { border-width: 2px }
  .cell.fell::after { inset: 1px; border-width: 1.5px }
}

/* A phone on its side keeps the bubble in view while the rest scrolls. */

@media (max-height: 36rem) and (min-width: 40.01rem) {
  main { --stage-size: min(100dvh - 3rem, 100vw - 26rem); grid-template-columns: var(--stage-size) 22rem; row-gap: 0.15rem }
  .stage { position: sticky; top: 1rem; align-self: start }
  .pips { display: none }
  .controls button { min-height: 2.25rem }
}

/* An upright phone has one column, with the bubble under the counter. */

@media (max-width: 52rem) and (orientation: portrait), (max-width: 40rem) {
  main { grid-template: "heading" "advice" "stage" "cycle" "maps" "forecast" "controls" / minmax(0, 34rem) }
  .stage { justify-self: center; width: min(100% + 1rem, max(100dvh - 24.5rem, 19rem)); margin: -0.5rem }
  .advice, .forecast { text-align: center }
  .cycle { justify-content: center }
}

/* A narrow one gives the unrolled map its whole width, so that a finger can hit a cell. */

@media (max-width: 30rem) {
  main {
    grid-template:
      "heading heading"
      "advice advice"
      "stage stage"
      "cycle cycle"
      "now now"
      "after forecast"
      "controls controls"
      / minmax(0, 1fr) minmax(0, 1fr);
    column-gap: 0.6rem;
  }

  .stage { width: min(100% + 1rem, max(100dvh - 30.5rem, 15rem)) }
  .ending { gap: 0 }
  .ending h2 { font-size: 1.8rem }
  .ending .primary { margin-top: 0.4rem }
  .maps { display: contents }
  .now { grid-area: now }
  .now .map { height: 7.75rem; aspect-ratio: auto }
  .after { grid-area: after }
  .after .map { aspect-ratio: 2.4 }
  .forecast { align-content: end; min-height: 5lh; line-height: 1.25; text-align: start }
  .par, .counter { font-size: min(0.875rem, 3.9vw) }
  h1 { font-size: 0.95rem }
  .daily small { display: block; margin-left: 0 }
  .levels { grid-template-columns: repeat(4, 1fr) }
}

/* A high-contrast theme replaces every color, but the game can't be played without its own. */

@media (forced-colors: active) {
  .map, .swatch { forced-color-adjust: none }

  /* A preview's outline and the focus are white, so they need the night behind them in any theme. */
  .maps .map { border-radius: var(--corner); background: var(--night); box-shadow: 0 0 0 3px var(--night) }
  .map .cell { border: 0 }
  .front { top: calc(100% + 4px); border-bottom-color: CanvasText }

  /* Stet's look leaves the colors of a chosen button to the page. */
  .shelf .shelves section button[aria-pressed="true"], .shelf .shelves button[aria-current] {
    color: HighlightText;
    background: Highlight;
  }

  .shelf [aria-current] :is(small, .stars, .earned) { color: inherit }
  .levels .level[aria-current] { outline-color: CanvasText }
}
