@import "stet/look";

@palette { color: #e2b45c; gray: warm }

:root {
  --font-heading: "Iowan Old Style", "Palatino Linotype", Palatino, Georgia, "Liberation Serif", serif;
  --radius: 10px;
  --brass: #e9c273;
  --cream: #f4ead3;
  --chalk: #8ff0e0;
  --faded: #b4bfae;
  --hairline: rgb(233 194 115 / 0.22);
  --well: rgb(0 0 0 / 0.22);
  scrollbar-gutter: stable;
}

/* A green linen cloth, by candlelight. */
body {
  background:
    repeating-linear-gradient(0deg, rgb(255 255 255 / 0.018) 0 1px, transparent 1px 3px),
    repeating-linear-gradient(90deg, rgb(0 0 0 / 0.07) 0 1px, transparent 1px 3px),
    radial-gradient(ellipse at 50% 42%, #26493f, #10231f 75%) #10231f;
}

/* The gong is the plate of a place setting, with the controls to its left and the book to its right. */
.dinner {
  display: grid;
  grid-template:
    "title    stage options" auto
    "controls stage book" 1fr
    / 17rem minmax(0, 1fr) 17rem;
  gap: 1rem 0;
  box-sizing: border-box;
  max-width: 110rem;
  min-height: 100dvh;
  margin: 0 auto;
  padding: 1.25rem 1.5rem;
  color: var(--cream);
  background: none;
}

.dinner > header { grid-area: title }
.dinner > header p { margin: 0.5rem 0 0; color: var(--faded); text-wrap: balance }

h1, h2, h3 { font-family: var(--font-heading) }
h1 { margin: 0; color: var(--brass); font-size: 2.3rem; font-weight: 500; line-height: 1 }
h1 small { color: inherit; font-size: 0.6em; font-style: italic; white-space: nowrap }

/* The gong mustn't move under a pointer, so its place depends on neither the book nor the caption. */
.stage {
  grid-area: stage;
  position: sticky;
  top: 1.25rem;
  display: grid;
  place-content: center stretch;
  justify-items: center;
  align-self: start;
  height: calc(100dvh - 2.5rem);
}
.stage canvas { width: min(100%, 100dvh - 5rem); aspect-ratio: 1; border-radius: 50%; touch-action: none; cursor: pointer }
.stage canvas:focus-visible { outline: 1px dashed var(--brass); outline-offset: -2px }
.caption { height: 1.5em; margin: 0; font: italic 1.15rem var(--font-heading); text-align: center }

.controls { grid-area: controls; display: grid; gap: 1rem; align-content: start }

section { display: grid; gap: 0.6rem; padding-top: 0.75rem; border-top: 1px solid var(--hairline) }
h2 { margin: 0; color: var(--brass); font-size: 1.25rem; font-weight: 500 }
.advice { margin: 0; color: var(--faded); font-size: 0.85rem }
.pair { display: grid; grid-template-columns: 1fr 1fr; gap: 0.5rem }
.spread { display: flex; justify-content: space-between; align-items: baseline }

button { border: 1px solid var(--hairline); color: var(--cream); background: var(--well); box-shadow: none }
button:hover:enabled { border-color: var(--brass) }
button[aria-pressed="true"] { border-color: var(--brass); background: rgb(233 194 115 / 0.18) }

.tools [role="group"] { display: grid; grid-template-columns: repeat(5, minmax(0, 1fr)); gap: 0.3rem }
.tools [role="group"] button { flex-direction: column; gap: 0.3rem; height: auto; padding: 0.55rem 0 0.4rem; font-size: 0.75rem }
.tools svg, .heap { width: 1.5rem; height: 1.5rem }
.tools .advice { min-height: 2lh }

/* A little brass dish of each kind of grain. */
.heap {
  border-radius: 50%;
  background:
    radial-gradient(var(--grain) 45%, transparent 55%) 50% 50% / var(--size) var(--size),
    #b9863a;
  box-shadow: inset 0 0 0 2px #d9ae5c;
}
.heap-poppy { --grain: #151a2b; --size: 3px }
.heap-salt { --grain: white; --size: 3px }
.heap-pepper { --grain: #2b1710; --size: 7px }

.tally { display: flex; justify-content: space-between; margin: 0 }
.tally dt { color: var(--faded); font-size: 0.8rem }
.tally dd { margin: 0; font: 1.45rem var(--font-heading); font-variant-numeric: lining-nums tabular-nums }
.tally div + div dd::before { margin-right: 0.4rem; color: var(--faded); content: "+" }
.tally div:last-child dd::before { content: "=" }
.tally div + div { text-align: right }

.book { grid-area: book; align-content: start }
.book h2 small { color: var(--faded); font: 0.85rem var(--font-sans) }
.book ul { display: grid; grid-template-columns: repeat(4, 1fr); gap: 0.55rem 0.7rem; margin: 0; padding: 0; list-style: none }
.book li { margin: 0 }

button.entry { position: relative; display: grid; gap: 0.3rem; width: 100%; padding: 0; border: 0; background: none }
.entry > svg {
  width: 100%;
  height: auto;
  border-radius: 50%;
  background: var(--well);
  box-shadow: 0 0 0 1px var(--hairline), 0 0 14px 5px rgb(255 222 140 / var(--glow));
  stroke: #8fa596;
  stroke-width: 0.035;
  stroke-linecap: round;
  transition: box-shadow 0.15s, opacity 0.2s;
}
.entry.drawn > svg { background: radial-gradient(at 35% 30%, #ebc574, #b07c34); stroke: #1c1a24; stroke-width: 0.05 }
.entry:hover > svg { outline: 1px solid var(--brass) }
.entry.killed > svg { opacity: 0.4 }
.entry.killed::after { position: absolute; inset: -0.35rem -0.2rem auto auto; color: #f09a80; font-size: 1.1rem; line-height: 1; content: "×" }

/* A mark has the corner opposite a cross, and isn't dimmed along with a killed figure. */
.mark { position: absolute; inset: -0.25rem auto auto -0.25rem; display: grid; padding: 0.2rem; border-radius: 50%; color: white; background: #b92a2c; box-shadow: 0 0 0 1px var(--cream) }
.mark svg { width: 0.85rem; height: 0.85rem }

.bar { width: 80%; height: 3px; margin: 0 auto; border-radius: 2px; background: rgb(0 0 0 / 0.35) }
.bar span { display: block; height: 100%; border-radius: inherit; background: var(--brass); transition: width 0.15s }

/* The faintest pattern still spoils a roll's solo, so its bar has to show. */
.entry.driven .bar span { min-width: 3px }

.entry[aria-pressed="true"] > svg { outline: 2px solid var(--chalk); outline-offset: 1px; opacity: 1 }
.advice strong { color: var(--cream); font-weight: inherit }
.hint { display: grid; gap: 0.4rem; padding: 0.7rem; border: 1px solid rgb(143 240 224 / 0.4); border-radius: var(--radius); background: #0e1f1b }
.book > :has(.hint) { position: sticky; bottom: 0.5rem }
.hint h3 { margin: 0; color: var(--chalk); font-size: 1.1rem; font-weight: 500 }
.hint p { margin: 0; font-size: 0.9rem }
.hint > .spread { flex-wrap: wrap; gap: 0.2rem 0.4rem; align-items: center }
.hint [role="tablist"] { gap: 0.2rem; margin: 0; padding: 0; border: 0; box-shadow: none }
.hint [role="tab"] { height: 1.75rem; min-height: 0; margin: 0; padding: 0 0.45rem; border-radius: var(--radius); font-size: 0.8rem }
.hint [role="tab"][aria-selected="true"] { border-color: var(--chalk); color: var(--chalk); background: rgb(143 240 224 / 0.14) }
.hint [role="tabpanel"] { display: grid; gap: 0.4rem; margin: 0; padding: 0 }
.hint .pair { grid-template-columns: auto auto }

.options { grid-area: options; align-content: center; padding: 0; border: 0 }
.switches { flex-wrap: wrap; gap: 0.6rem 1rem }

.help { width: min(42rem, 100vw - 2rem); max-width: none; border: 1px solid var(--hairline); color: var(--cream); background: #14292a }
.help h2 { font-size: 1.6rem }
.help h3 { margin: 0 0 0.4rem; color: var(--brass); font-size: 1.05rem; font-weight: 500 }
.help p { color: inherit; font-size: 0.95rem }
.help kbd { color: var(--cream); font-size: 0.85rem }
.key-lists { display: grid; grid-template-columns: repeat(auto-fit, minmax(15rem, 1fr)); gap: 1rem 2.5rem }

/* Messages lie over the title, where neither a hint nor the gong can be. Toasts go below a notice. */
.toasts, .notices { --toasts-inset: 0.25rem auto auto 1rem; width: 17rem }
.dinner:has(.notices [role="alert"]) .toasts { translate: 0 3.25rem }
.notices { position: fixed; inset: var(--toasts-inset); z-index: 2 }
.notices [role="alert"] {
  display: flex;
  gap: 0.5rem;
  align-items: start;
  margin: 0;
  padding: 0.35rem 0.5rem 0.35rem 0.75rem;
  border-radius: var(--radius);
  color: #10231f;
  background: var(--cream);
}
.notices button { flex: none; height: auto; min-height: 0; margin: 0; padding: 0; border: 0; color: inherit; background: none; text-decoration: underline }

/* With no room for three columns, the gong stays in view while the rest scrolls beside it. */
@media (width < 68rem) {
  .dinner {
    grid-template:
      "stage title" auto
      "stage controls" auto
      "stage book" auto
      "stage options" 1fr
      / minmax(0, 1fr) 17rem;
    column-gap: 1rem;
  }
  .caption { font-size: min(1.15rem, 2.1vw) }
  .options { align-content: start; padding-top: 0.75rem; border-top: 1px solid var(--hairline) }

  /* A hint can scroll anywhere but over the stage, so messages go there, and let presses through.
     Only a notice stays until it's dismissed, and its button is in the corner, clear of the gong. */
  .toasts, .notices { --toasts-inset: 0.25rem 19rem auto auto; max-width: calc(100% - 19.25rem) }
  .toasts, .toast, .notices { pointer-events: none }
  .toast button { display: none }
  .notices button { pointer-events: auto }
}

/* On a screen that's upright, the rest scrolls under it. */
@media (width < 68rem) and (orientation: portrait) {
  :root { scroll-padding-top: 62dvh }
  body { background: #132a25 }
  .dinner { display: flex; flex-direction: column; gap: 0.75rem; padding: 1rem 0 4rem }
  .dinner > :is(header, .controls, section) { width: min(100% - 2rem, 34rem); margin-inline: auto }
  .dinner > header { text-align: center }
  h1 { font-size: 1.9rem }
  .stage {
    top: 0;
    z-index: 1;
    align-self: stretch;
    height: auto;
    background: #132a25;
    box-shadow: 0 0 12px 6px #132a25;
  }
  .stage canvas { width: min(100%, 54dvh); background: radial-gradient(closest-side, #2c5247 70%, #132a25) }
  .caption { height: auto; min-height: 2lh; padding: 0 1rem; font-size: 1rem }
  .toasts, .notices { --toasts-inset: 0.25rem 0.25rem auto auto; max-width: calc(100% - 0.5rem) }
  .options { order: 1 }
  .tools .advice { min-height: 0 }
  .book ul { grid-template-columns: repeat(5, 1fr) }
}
