@import "stet/look";

@palette { color: #24435f; gray: warm }

/* The form is printed in blue-black on buff paper, and trouble is marked in red pencil. */
:root {
  --paper: #faf5e6;
  --paper-shade: #f1ead4;
  --ink: #1f2f3d;
  --faint-ink: #566572;
  --rule: #c5cdc4;
  --red-pencil: #b3261e;
  --all-clear: #22683a;
  --highlighter: #ffdf7e;
  --water: #cfe2e6;
  --deep-water: #2b6c88;
  --sand: #e4d2a2;
  --typed: "Courier Prime", "Liberation Mono", Menlo, Consolas, monospace;

  --background: var(--paper);
  --foreground: var(--ink);
  --primary-text: light-dark(#24435f, #9cc3e8);
  --secondary: light-dark(#f1ead4, #2a2722);
  --radius: 2px;
  --spacing: 3.5px;
  --font-size: 14px;
  --font-heading: "Iowan Old Style", Georgia, "Liberation Serif", serif;
}

/* Each tow has its own ink, wherever it's drawn. */
.ink-ada_mae { --tow: #1c4f9c }
.ink-big_otter { --tow: #8f5410 }
.ink-cora_lee { --tow: #46701a }
.ink-dutchman { --tow: #6d3fa6 }
.ink-egret { --tow: #06707a }
.ink-fair_dealer { --tow: #a23078 }

h2, h3 {
  margin: 0;
  font: 700 0.8rem var(--font-heading);
  letter-spacing: 0.12em;
  text-transform: uppercase;
}

.typed { font-family: var(--typed) }
.trouble { color: var(--red-pencil) }

.hint {
  margin: 0;
  color: var(--faint-ink);
  font-size: 0.78rem;
}

svg text {
  fill: var(--ink);
  font-size: 11px;
  pointer-events: none;
}

/* A drawing, with its margin laid over it. */
.layers { display: grid; user-select: none }
.layers > * { grid-area: 1 / 1 }

/* A rim of paper keeps a label legible where it crosses lines. */
svg .haloed {
  paint-order: stroke;
  stroke: var(--paper);
  stroke-width: 3.5px;
  stroke-linejoin: round;
}

@media screen {
  body { background: #33424c }
}

/* A row of the form's ruled boxes, each with a printed caption and a typed entry. */
.boxes { display: flex; gap: 0; margin: 0; border: 1px solid var(--ink) }
.boxes > div { flex: auto; padding: 0.15rem 0.5rem }
.boxes > div + div { border-inline-start: 1px solid var(--ink) }

.boxes dt {
  color: var(--faint-ink);
  font-size: 0.62rem;
  letter-spacing: 0.06em;
  text-transform: uppercase;
}

.boxes dd { margin: 0; font: 700 0.88rem var(--typed) }

/* A ruled-off part of the form, and a sentence with blanks to fill in. */
.part {
  display: grid;
  grid-template-columns: minmax(0, 1fr);
  gap: 0.4rem;
  padding-top: 0.5rem;
  border-top: 1px solid var(--ink);
  outline: none;
}

.part > header {
  display: flex;
  flex-wrap: wrap;
  gap: 0 1rem;
  align-items: baseline;
  justify-content: space-between;
}

.line { display: flex; flex-wrap: wrap; gap: 0.35rem; align-items: center; font-size: 0.82rem }

select, input:not([type="range"]) {
  width: auto;
  height: 1.7rem;
  min-height: 0;
  padding-block: 0;
  padding-inline-start: 0.35rem;
  background-color: #fffdf6;
  font: 0.82rem var(--typed);
}

input:not([type="range"]) { padding-inline-end: 0.35rem }
button[aria-pressed="true"] { background: var(--ink); color: var(--paper) }

/* A finger can't hover to find a button's edges, so all that takes a tap is shaded. */
@media (pointer: coarse) {
  button.ghost.icon { background: var(--paper-shade) }
}

.toasts { --toasts-inset: auto auto 1rem 1rem }

/* A refused figure's notice stays in sight, wherever its field is on the sheet. */
.refusals { position: fixed; inset: auto 1rem 1rem; z-index: 2; width: fit-content; margin: auto }

.refusals > * {
  display: flex;
  gap: 1rem;
  align-items: center;
  justify-content: space-between;
  margin: 0.3rem 0 0;
  padding: 0.4rem 0.7rem;
  border: 2px solid;
  background: var(--paper);
  color: var(--red-pencil);
}

/* A dialog is a slip of the same paper. */
dialog.slip {
  display: grid;
  grid-template-columns: minmax(0, 1fr);
  gap: 0.8rem;
  background: var(--paper);
}

.slip > * { margin: 0 }
.slip h2 { font-size: 1.15rem }
.slip > footer { display: flex; flex-wrap: wrap; gap: 0.5rem; justify-content: end }

[role="alertdialog"] { background: var(--paper) }
[role="alertdialog"] h2 { margin-bottom: 1rem; font-size: 1rem }

@media screen {
  dialog.slip { width: 48rem; max-width: calc(100vw - 1rem) }
}

/* Tables are ruled like the rest of the form. */
.ruled {
  --row-background: var(--paper);
  margin: 0;
  padding: 0;
  border: 1px solid var(--ink);
  border-radius: 0;
  background: none;
}

.ruled th, .ruled td { height: auto; padding: 0.25rem 0.55rem }
.ruled thead th { background: var(--paper-shade); font-size: 0.72rem }
.ruled tbody { font: 0.78rem / 1.35 var(--typed) }

/* Buttons are larger on a touch screen, so their column takes whatever width they need. */
.ruled td:has(button) { max-width: none }

/* On a phone each row of the itinerary is a card, where the order takes a line of its own. */
.ruled td.wrap { flex-basis: 100% }

@media print {
  :root { --paper: white; --paper-shade: white }

  /* The sheet behind a dialog takes no room, so that no blank pages follow the orders. */
  .sheet:has(dialog) :not(dialog, dialog *, :has(dialog)) { display: none !important }
}
