@import "stet/look";

@palette { color: #e2b45c; gray: warm }

:root {
  --font-heading: "Iowan Old Style", "Palatino Linotype", Palatino, Georgia, "Liberation Serif", serif;
  --radius: 10px;
  --brass: #e9c273;
  --cream: #f4ead3;
  --faded: #b4bfae;
  --hairline: rgb(233 194 115 / 0.22);
  --well: rgb(0 0 0 / 0.22);
}

/* A green linen cloth, by candlelight. */
body {
  background:
    repeating-linear-gradient(0deg, rgb(255 255 255 / 0.018) 0 1px, transparent 1px 3px),
    repeating-linear-gradient(90deg, rgb(0 0 0 / 0.07) 0 1px, transparent 1px 3px),
    radial-gradient(ellipse at 50% 42%, #26493f, #10231f 75%) #10231f;
}

/* The gong is the plate of a place setting, with the controls to its left and the book to its right. */
.dinner {
  display: grid;
  grid-template:
    "title    stage book" auto
    "controls stage book" 1fr
    / 17rem minmax(0, 1fr) 17rem;
  gap: 1rem 0;
  box-sizing: border-box;
  max-width: 110rem;
  min-height: 100dvh;
  margin: 0 auto;
  padding: 1.25rem 1.5rem;
  color: var(--cream);
  background: none;
}

.dinner > header { grid-area: title }
.dinner > header p { margin: 0.5rem 0 0; color: var(--faded) }

h1 { margin: 0; color: var(--brass); font-size: 2.3rem; font-weight: 500; line-height: 1 }
h1 small { color: inherit; font-size: 0.6em; font-style: italic; white-space: nowrap }

.stage { grid-area: stage; display: grid; place-content: center stretch; justify-items: center }
.stage canvas { width: min(100%, 100dvh - 5rem); aspect-ratio: 1; touch-action: none; cursor: pointer }
.caption { min-height: 1.5em; margin: 0; font: italic 1.15rem var(--font-heading); text-align: center }

.controls { grid-area: controls; display: grid; gap: 1rem; align-content: start }

.tally { display: flex; justify-content: space-between; margin: 0 }
.tally dt { color: var(--faded); font-size: 0.8rem }
.tally dd { margin: 0; font: 1.45rem var(--font-heading); font-variant-numeric: lining-nums tabular-nums }
