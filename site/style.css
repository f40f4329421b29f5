@import "stet/look";
@palette { color: #f0b040; gray: cool }

:root {
  --font-size: 14px;
  --font-heading: Georgia, "Times New Roman", serif;
  --panel-width: 320px;
}
html, body { margin: 0; height: 100%; overflow: hidden; background: #0d1520; }
main { display: grid; grid-template: 100dvh / minmax(0, 1fr) var(--panel-width); }

/* The floor. With `overflow: hidden`, the focus could scroll the canvas out of sight. */
.stage { position: relative; overflow: clip; }
.stage canvas { position: absolute; width: 100%; height: 100%; touch-action: none; }
.stage .pointing { cursor: pointer; }
.stage .alert { position: absolute; inset: 2rem 2rem auto; }
.plates { pointer-events: none; user-select: none; font-size: calc(1.9 * var(--unit)); }
.plates > * { position: absolute; white-space: nowrap; }
.plates > span { translate: -50% -50%; font: 0.9em/1 system-ui, sans-serif; color: #b8c6d6; }
.plates > strong, .plates > button {
  min-height: 0;
  translate: -50% -42%;
  padding: 0.12em 0.5em;
  border-radius: 0.35em;
  font: 600 1em/1.15 system-ui, sans-serif;
  color: #f4ead2;
  background: #2a1e16;
}

/* Names and bars shrink with the floor only so far. A name then spreads back over its own bench,
   and moves along if it would cross the floor's left edge, which is --room away. */
.plates > button {
  translate: max(-50%, 1px - var(--room)) calc(1.5 * var(--unit) - 100%);
  padding: calc(0.23 * var(--unit)) calc(0.95 * var(--unit));
  font-size: max(1em, 11px);
}
.bar-edge {
  --edge: max(0.12em, 1px);
  translate: -50% calc(1.5 * var(--unit) - var(--edge));
  padding: var(--edge);
  border-radius: calc(0.25em + var(--edge));
  background: #10161f;
}
.bar {
  display: flex;
  width: max(7em, 40px);
  height: max(0.9em, 7px);
  overflow: clip;
  border-radius: 0.25em;
  background: #3b4756;
}
.bar i { background: var(--lamp); }

/* The panel */
aside {
  --left-border: 1px;
  overflow: hidden auto;
  background: #111b28;
  border-left: var(--left-border) solid #26364a;
}
.sheet {
  display: flex;
  flex-direction: column;
  gap: 0.9rem;
  margin-left: 1.2rem;
  padding-top: 1rem;
  background: inherit;
}
.sheet > footer {
  position: sticky;
  bottom: 0;
  display: grid;
  gap: 0.5rem;
  margin-top: -0.5rem;
  padding: 0.5rem 0 0.9rem;
  background: inherit;
}
.demand { display: grid; grid-template-columns: auto 1fr 1.3em; gap: 0.6rem; align-items: center; }
.demand input { min-width: 0; }
.demand output { text-align: right; font-variant-numeric: tabular-nums; }
h1 { margin: 0; font-size: 1.7rem; font-weight: 400; color: #f4ead2; }
h2 { margin: 0; font-size: 1.25rem; font-weight: 400; color: #f4ead2; }
.mode { display: flex; flex: none; width: 100%; margin: -0.3rem 0; }
.mode button { flex: 1; }

/* The figures */
.figures {
  display: grid;
  grid-template-columns: 1fr 1fr;
  gap: 0.35rem 0.9rem;
  margin: 0;
  padding-bottom: 0.8rem;
  border-bottom: 1px solid #26364a;
}
.figures dt { font-size: 0.82rem; font-weight: 400; color: #93a4b8; }
.figures dd {
  display: flex;
  justify-content: space-between;
  margin: 0;
  font-size: 1.3rem;
  line-height: 1.2;
  font-variant-numeric: tabular-nums;
}
.figures svg { width: 5.2rem; height: 1.5rem; }
.figures polyline {
  fill: none;
  stroke: var(--lamp);
  stroke-width: 1.5px;
  vector-effect: non-scaling-stroke;
}
.study-figures { flex: none; border: none; border-radius: 0; background: none; }
.study-figures :is(th, td) { height: auto; padding: 0.15rem 0 0.15rem 0.6rem; background: none; }
.study-figures :is(th, td):first-child { padding-left: 0; }
.study-figures :is(th, td:first-child) { font-size: 0.82rem; font-weight: 400; color: #93a4b8; }

/* The inspector */
.one-why { margin: -0.4rem 0; }
.inspector { display: grid; gap: 0.6rem; align-content: start; }
.inspector p { margin: 0; color: #b8c6d6; }
.inspector strong { color: #f4ead2; }
.legend, .proverb { display: grid; gap: 0.3rem; margin: 0; padding: 0; list-style: none; }
.legend { grid-template-columns: 1fr 1fr; color: #b8c6d6; }
.shares { font-variant-numeric: tabular-nums; }
.story { display: grid; gap: inherit; outline: none; }
.proverb { font: 0.98rem/1.35 var(--font-heading); }
.proverb .cause { font-style: italic; --lamp: #ff4d55; }
.proverb .cause.lamp { color: #ffb3b0; }
.trail { display: grid; gap: 0.3rem; justify-items: start; }
.trail h3 { margin: 0; font: 1.05rem var(--font-heading); color: #d9b8ff; }
.trail ol { display: grid; gap: 0.2rem; margin: 0; padding-left: 1.3rem; }
.trail li { margin: 0; font-size: 0.93rem; line-height: 1.35; font-variant-numeric: tabular-nums; }
.trail li::marker, .trail li:last-child { color: #d9b8ff; }
.lamp { position: relative; margin: 0; padding-left: 1.15rem; }
.lamp::before {
  content: "";
  position: absolute;
  inset: 0.42em auto auto 0;
  width: 0.6rem;
  height: 0.6rem;
  border-radius: 50%;
  background: var(--lamp);
  box-shadow: 0 0 0.5rem var(--lamp);
}
.working { --lamp: #55e08a; }
.short { --lamp: #ffa826; }
.unasked { --lamp: #6f9fdc; }
.stopped { --lamp: #ff4d55; }
.chips { display: flex; flex-wrap: wrap; gap: 0.3rem; }
.chips button { min-height: 0; padding: 0.15rem 0.5rem; font-size: 0.85rem; }
.chips .unlaid { color: #93a4b8; background: none; border: 1px dashed #4a5d75; }
.cards { display: flex; gap: 0.4rem; align-items: center; }
.cards output { min-width: 4.2rem; text-align: center; font-size: 1.1rem; color: #f4ead2; }
.census { display: grid; gap: 0.15rem; margin: 0; padding: 0; list-style: none; color: #b8c6d6; }
.census li { margin: 0; font-variant-numeric: tabular-nums; }

/* The lessons */
.lessons {
  margin-top: auto;
  padding: 0.1rem 0.8rem 0.7rem;
  border-radius: 0.6rem;
  background: #18263a;
}
.lessons [role=tab] { flex: 1; justify-content: center; min-height: 2rem; padding: 0; }
.lessons [role=tabpanel] {
  display: grid;
  gap: 0.3rem;
  justify-items: start;
  margin: 0;
  padding: 0.5rem 0 0;
}
.lessons h3 { margin: 0; font: 1.05rem var(--font-heading); color: #f4ead2; }
.lessons p { margin: 0; font-size: 0.93rem; line-height: 1.35; }
.lessons .moral { color: #9fe8b8; }

/* The panel holds still. src/page/stillness.stet has the rest of this. */

/* A browser would scroll to keep the lessons in place as a chain above them grew, and move Pause. */
aside { overflow-anchor: none; }

/* With a set width, a scroll bar comes and goes in the sheet's margin, and moves nothing. */
.sheet { width: calc(var(--panel-width) - var(--left-border) - 2.4rem); }

/* This has room for "100%", so the sentence can't wrap as the share grows, and move the buttons. */
.held-back strong { display: inline-block; width: 3em; }

/* The footer covers the bottom of the panel, so scrolling to the story goes this much further. */
.story, .story button { scroll-margin-bottom: 7rem; }

/* Notices go over the board in the corner, where they cover nothing that can be touched. */
.toasts { --toasts-inset: 1rem calc(var(--panel-width) + 1rem) auto auto; width: 17rem; }

/* On a screen that's held upright, the panel goes below the floor. */
@media (max-aspect-ratio: 1) {
  main { grid-template: min(80vw, 58dvh) minmax(0, 1fr) / 100%; height: 100dvh; }
  .toasts { --toasts-inset: auto 1rem 6rem auto; }
  aside { --panel-width: 100vw; --left-border: 0px; border-top: 1px solid #26364a; }
}
