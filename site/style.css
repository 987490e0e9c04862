@import "stet/look";

@palette { color: #12715b; gray: warm }

/* Four colors run through the page: red for garbled, green for mended, amber for flagged, and blue
   for corrected by hand. */
:root {
  --font-heading: "Iowan Old Style", "Palatino Linotype", Palatino, Georgia, "Liberation Serif", serif;
  --font-size: 0.95rem;
  --font-code: ui-monospace, "SF Mono", Menlo, Consolas, "DejaVu Sans Mono", monospace;
  --paper: light-dark(#faf7f0, #171614);
  --sheet: light-dark(#fff, #211f1c);
  --garbled: light-dark(#ad2c1c, #ffa193);
  --garbled-wash: light-dark(#fde7e1, #48221c);
  --mended: light-dark(#0b654f, #7fe0bf);
  --mended-wash: light-dark(#d8f3e6, #143d30);
  --flagged: light-dark(#7a5000, #f7ce6e);
  --flagged-wash: light-dark(#fdeebb, #453410);
  --corrected: light-dark(#1f4f9e, #a5c6ff);
  --corrected-wash: light-dark(#dfeafd, #1c3152);
  /* How much of the window the export bar covers, and how much more while it tells of misfits. */
  --bar-room: 5.5rem;
  --misfits-room: 0rem;
  scroll-padding-bottom: calc(var(--bar-room) + var(--misfits-room) + 1.5rem);
}

body { background: var(--paper); }
h2 { font-family: var(--font-heading); }
h1 { font-weight: 600; letter-spacing: -0.02em; line-height: 1.1; outline: none; }

.app {
  display: flex;
  flex-direction: column;
  max-width: 72rem;
  min-height: 100dvh;
  margin: auto;
  padding: 0 clamp(0.9rem, 3vw, 2rem);
}

.masthead { display: flex; align-items: center; gap: 0.65rem; padding: 1.1rem 0; }
.masthead strong { font: 600 1.2rem var(--font-heading); }

.logo {
  display: grid;
  place-items: center;
  width: 2rem;
  height: 2rem;
  border-radius: 0.5rem;
  background: var(--primary);
  color: var(--primary-foreground);
  font: 600 1.45rem/1 var(--font-heading);
}

.scanning { align-items: center; justify-items: center; margin: 20vh auto; }

/* Highlighted text */
.cell-text { white-space: pre-wrap; overflow-wrap: anywhere; }

.cell-text mark {
  padding: 0.08em 0.06em;
  border-radius: 0.2em;
  background: var(--wash);
  color: var(--ink);
}

.tone-garbled { --ink: var(--garbled); --wash: var(--garbled-wash); }
.tone-mended { --ink: var(--mended); --wash: var(--mended-wash); }
.tone-flagged { --ink: var(--flagged); --wash: var(--flagged-wash); }
.tone-corrected { --ink: var(--corrected); --wash: var(--corrected-wash); }

.hidden-char {
  margin: 0 0.12em;
  padding: 0 0.25em;
  border: 1px dotted;
  border-radius: 0.25em;
  font: 0.62em var(--font-code);
  vertical-align: 0.18em;
}

/* One character, layer by layer */
.specimen { display: flex; flex-wrap: wrap; gap: 0.6rem; margin: 0; padding: 0; list-style: none; }
.specimen li { display: flex; align-items: center; gap: 0.6rem; min-width: 0; margin: 0; }

.tile {
  min-width: 2.9rem;
  padding: 0.3rem 0.7rem;
  border-radius: 0.55rem;
  background: var(--garbled-wash);
  color: var(--garbled);
  font: 1.65rem/1.4 var(--font-heading);
  text-align: center;
  overflow-wrap: anywhere;
}

.tile.mended { background: var(--mended-wash); color: var(--mended); }

.step {
  position: relative;
  margin-bottom: 1.25rem;
  padding: 0 0.9rem 0.15rem 0.3rem;
  border-bottom: 1px solid;
  color: var(--muted-foreground);
  font-size: 0.75rem;
}

.step::after {
  content: "";
  position: absolute;
  right: 1px;
  bottom: -4px;
  width: 7px;
  height: 7px;
  border: solid;
  border-width: 1px 1px 0 0;
  rotate: 45deg;
}

/* One cell, layer by layer */
.layers { margin: 0; padding: 0; list-style: none; }
.layers li { margin: 0; }

.stage {
  display: flex;
  align-items: center;
  justify-content: space-between;
  gap: 1rem;
  padding: 0.7rem 0.9rem;
  border: 1px solid var(--border);
  border-radius: 0.65rem;
  background: var(--sheet);
}

.stage .cell-text { font: 1.25rem/1.4 var(--font-heading); }

.undo {
  display: flex;
  align-items: center;
  gap: 0.4rem;
  margin: 0.5rem 0.9rem;
  color: var(--muted-foreground);
  font-size: 0.85rem;
}

.score {
  display: grid;
  flex: none;
  gap: 0.2rem;
  width: 5.8rem;
  color: var(--muted-foreground);
  font-size: 0.72rem;
  white-space: nowrap;
  --ink: var(--garbled);
}

.score.is-high { --ink: var(--mended); }
.score b { color: var(--ink); }

.gauge {
  display: flex;
  height: 4px;
  border-radius: 2px;
  background: var(--border);
  overflow: hidden;
}

.gauge span { background: var(--ink); }

/* The first screen */
.start {
  display: grid;
  grid-template-columns: minmax(0, 1.1fr) minmax(0, 1fr);
  align-items: center;
  gap: 3rem;
  padding: 2.5rem 0;
}

.start h1 { font-size: clamp(2.3rem, 5vw, 3.4rem); }
.start h1 em { color: var(--mended); }
.lead { color: var(--muted-foreground); font-size: 1.08rem; }
.start form { max-width: none; }

.start textarea {
  width: 100%;
  max-width: none;
  height: 12rem;
  padding: 0.8rem;
  background: var(--sheet);
  font: 0.85rem/1.55 var(--font-code);
  field-sizing: fixed;
}

.example { padding: 1.4rem; border-radius: 1.1rem; background: light-dark(#f0eadc, #2a2723); }
.example h2 { margin: 0 0 1rem; font-size: 1.15rem; }
.example li:last-child .cell-text { font-size: 2rem; }

.promises {
  display: grid;
  grid-column: 1 / -1;
  grid-template-columns: repeat(auto-fit, minmax(15rem, 1fr));
  gap: 1.5rem 2.5rem;
  margin: 0;
  padding: 2rem 0 0;
  border-top: 1px solid var(--border);
  list-style: none;
}

.promises li { margin: 0; }

.promises h2 {
  display: flex;
  align-items: center;
  gap: 0.5rem;
  margin: 0 0 0.3rem;
  font-size: 1.15rem;
}

.promises svg { color: var(--mended); }
.promises p { color: var(--muted-foreground); }

/* The review's summary */
.review { display: flex; flex: 1; flex-direction: column; gap: 1.25rem; }
.summary { --gap: 0.8rem; }
.summary h1 { font-size: clamp(1.7rem, 4vw, 2.4rem); }

.export label, .settings label, .read-as label {
  display: flex;
  align-items: center;
  align-self: center;
  gap: 0.5rem;
  margin-block: 0;
  font-weight: 400;
  white-space: nowrap;
}

.settings { column-gap: 1.25rem; }
.settings > button { align-self: center; margin-left: -0.6rem; }
.export select, .settings select, .read-as select { width: auto; }
.shares { display: flex; gap: 3px; height: 0.8rem; }

.shares span {
  min-width: 4px;
  border-radius: 3px;
  background: var(--share);
  transition: flex-grow 0.3s;
}

.legend {
  display: flex;
  flex-wrap: wrap;
  gap: 0.2rem 1.4rem;
  margin: 0;
  padding: 0;
  list-style: none;
}

.legend li { margin: 0; }

.legend li::before {
  content: "";
  display: inline-block;
  width: 0.65rem;
  height: 0.65rem;
  margin-right: 0.45rem;
  border-radius: 3px;
  background: var(--share);
}

.share-healthy { --share: light-dark(#d5cebe, #57524a); }
.share-approved { --share: #1d9473; }
.share-waiting { --share: #de6650; }
.share-corrected { --share: #4a83dd; }
.share-beyond { --share: #e9b534; }

.read-as { column-gap: 1rem; }
.summary .read-as > * { align-self: center; }

.read-as ul {
  display: flex;
  flex: 1 1 16rem;
  flex-wrap: wrap;
  align-items: start;
  gap: 0.4rem;
  margin: 0;
  padding: 0;
  list-style: none;
}

.read-as li {
  max-height: 5.5rem;
  margin: 0;
  padding: 0.15rem 0.5rem;
  border-radius: 0.3rem;
  background: var(--flagged-wash);
  overflow-y: auto;
}

.read-as mark, .hidden-named mark { border: 1px dotted; font: 0.62em var(--font-code); }

/* Groups */
.groups { display: grid; grid-template-columns: minmax(0, 1fr); gap: 1.1rem; }

.groups > p, .panel > p { margin: 0; }

.group, .panel {
  display: grid;
  grid-template-columns: minmax(0, 1fr);
  gap: 0.8rem;
  padding: clamp(0.9rem, 2vw, 1.3rem);
  border: 1px solid var(--border);
  border-radius: 0.9rem;
  background: var(--sheet);
}

.group.is-approved { border-color: var(--mended); box-shadow: 0 0 0 3px var(--mended-wash); }
.group > header { display: flex; align-items: start; justify-content: space-between; gap: 1rem; }
.group h2 { margin: 0; font-size: 1.3rem; }
.counts { margin: 0.1rem 0 0; color: var(--muted-foreground); }

.approve {
  flex: none;
  min-width: 7.2rem;
  border: 1px solid var(--mended);
  background: none;
  color: var(--mended);
  font-weight: 600;
}

.approve:hover { background: var(--mended-wash); }
.approve[aria-pressed="true"] { background: var(--mended); color: var(--sheet); }
.review td { white-space: normal; }
.review :is(table, thead, tr, th, td) { background: var(--sheet); }
.review td .badge { margin-left: 0.5rem; }
.badge:is(.tone-corrected, .tone-garbled) { background: var(--wash); color: var(--ink); }
.is-overruled .cell-text { text-decoration: line-through; }
.row-buttons { display: flex; }
.place { color: var(--muted-foreground); font-size: 0.85rem; text-align: start; }

/* Every group's columns line up with the others'. */
@media (min-width: 56rem) {
  .samples table { table-layout: fixed; }
  .samples th:first-child { width: 11rem; }
  .samples th:last-child { width: 6rem; }
}

/* The whole list */
.whole-list { overflow-x: auto; }
.whole-list td:not(:first-child) { min-width: 9rem; }
.whole-list .cell-text { display: inline-block; width: max-content; max-width: 20rem; }
.pencil { width: 1.5rem; height: 1.5rem; min-height: 0; margin-left: 0.2rem; padding: 0; opacity: 0.3; }
:is(td, th):hover .pencil, .pencil:focus-visible { opacity: 1; }
.flag { margin-left: 0.4rem; color: var(--flagged); }

/* One cell's working */
.inspector { width: 42rem; max-width: calc(100vw - 1.5rem); }
.inspector h3 { font-size: 0.9rem; }

.verdict {
  padding: 0.65rem 0.9rem;
  border-radius: 0.65rem;
  background: var(--wash);
  color: var(--ink);
  overflow-wrap: anywhere;
}

.others { display: grid; gap: 0.6rem; margin: 0; padding: 0 0.9rem 0 0; list-style: none; }

.others li {
  display: flex;
  align-items: center;
  justify-content: space-between;
  gap: 1rem;
  margin: 0;
}

.others small { display: block; }

/* Correcting a cell */
.correction, .correction textarea { max-width: none; }
.correction textarea { width: 100%; min-height: 0; max-height: 40vh; font: 1.25rem/1.4 var(--font-heading); }
.matches { display: flex; flex-wrap: wrap; gap: 0.4rem 1rem; margin: 0; padding: 0; list-style: none; }
.matches li { margin: 0; }
.pick { height: auto; max-width: 100%; font-size: 1rem; font-weight: 400; text-align: start; }

/* Exporting */
.export {
  position: sticky;
  bottom: 0.75rem;
  z-index: 5;
  margin: auto 0 0.75rem;
  padding: 0.7rem 1rem;
  border: 1px solid var(--border);
  border-radius: 0.9rem;
  background: var(--sheet);
  box-shadow: 0 6px 28px #0003;
  column-gap: 1rem;
}

.toasts { --toasts-inset: auto 1rem calc(var(--bar-room) + var(--misfits-room)) auto; }
.export p { margin: 0; font-weight: 600; }
.export .file-options { column-gap: 1rem; }
.export .waiting { display: flex; align-items: center; gap: 0.4rem; color: var(--flagged); }
.export input, .settings input { margin-block: 0; }

.export .misfits { flex: 1 1 100%; min-width: 0; font-weight: 400; }
:root:has(.misfits) { --misfits-room: 3.5rem; }

/* A column's name can be of any length. */
.misfits .place {
  display: inline-block;
  max-width: min(100%, 16rem);
  overflow: hidden;
  color: inherit;
  font-size: inherit;
  text-overflow: ellipsis;
  vertical-align: bottom;
  white-space: nowrap;
}

@media (max-width: 60rem) {
  :root { --bar-room: 7.5rem; }
  :root:has(.misfits) { --misfits-room: 4.5rem; }
  .export [role="status"] { flex-basis: 100%; }
  .export .file-options { flex: auto; margin: 0; }
}

@media (max-width: 44rem) {
  :root { --bar-room: 10rem; }
  :root:has(.misfits) { --misfits-room: 6rem; }
  .export { padding-inline: 0.7rem; }
  .export .row, .export button { flex: auto; }
  .export .file-options { flex-basis: 100%; justify-content: space-between; column-gap: 0.5rem; }
  .export label, .export .misfits { font-size: 0.85rem; }
  .export .misfits { padding: 0.4rem 0.6rem; }
}

@media (max-width: 22rem) {
  .export label:has(select) { flex-direction: column; align-items: start; gap: 0.1rem; }
  .export label:has(input) { align-self: end; padding-bottom: 0.4rem; }
  .export button svg { display: none; }
}

@media (max-width: 56rem) {
  .start { grid-template-columns: minmax(0, 1fr); gap: 2rem; padding-top: 1rem; }
}
