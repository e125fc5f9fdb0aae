@import "stet/look";

@palette { color: #2f5fa8; gray: warm; buttons: ink }

:root {
  --font-heading: "Iowan Old Style", "Palatino Linotype", Palatino, Georgia, "Liberation Serif", serif;
  --panel: #f4eee3;
  --backdrop: #f1ebdf;
  --swatch-edge: #0003;
  --sale: #b0361f;
  --fits: #23683f;
  --loose: #4d5a94;
  --tape: #f3cd55;
  /* Room for what floats over the page: the tray, and on a phone the rack's header. */
  --clearance: 7rem;
}

@media (prefers-color-scheme: light) {
  :root { --background: #fdfbf7 }
}

@media (prefers-color-scheme: dark) {
  :root {
    --background: #191715;
    --panel: #26231f;
    /* Pictures keep a pale ground, or black and navy garments would vanish. */
    --backdrop: #cbc4b7;
    --swatch-edge: #fff4;
    --sale: #ff9c85;
    --fits: #8bd6a6;
    --loose: #b3bdf0;
  }
}

h1, h2, h3, p { margin: 0 }
h1, h2 { font-family: var(--font-heading); font-weight: 500; letter-spacing: -0.015em }

.backdrop { border-radius: 0.8rem; background: var(--backdrop) }

/* A label that's drawn as the control. Its real field lies unseen over it, and takes the clicks. */
.choice { position: relative; display: flex; align-items: center; min-height: 0; font-weight: 400 }
.choice > input { position: absolute; inset: 0; width: 100%; height: 100%; margin: 0; opacity: 0 }
.choice > input:enabled { cursor: pointer }
.choice:has(:focus-visible) { outline: 2px solid var(--ring); outline-offset: 2px }

/* A data table without its box, for the small tables that sit inside a panel. */
.quiet-table, .quiet-table :is(table, thead, tr, th, td) { border: 0; background: none; box-shadow: none }
.quiet-table :is(th, td) { height: auto; padding: 0.3rem 0.35rem; font-size: 0.8rem; text-align: center }
.quiet-table :is(th, td):first-child { padding-inline-start: 0; text-align: start }

dialog { overscroll-behavior: contain }

@media (max-width: 34rem) {
  .quiet-table :is(th, td) { padding-inline: 0.12rem; font-size: 0.7rem; line-height: 1.2; white-space: normal }
}
