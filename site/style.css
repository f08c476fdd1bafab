@import "stet/look";

@palette { color: #14213d; gray: warm }

/* The page is for a tablet in the sun. So it's always dark on light, with thick edges and no gray text. */
:root {
  --ink: #14213d;
  --cream: #fffaf0;
  --sun: #ffd21f;
  --red: #a30f17;
  --grass: #14532d;
  --line: 3px solid var(--ink);
  --touch: 56px;

  --background: var(--cream);
  --foreground: var(--ink);
  --muted-foreground: var(--ink);
  --border: var(--ink);
  --input: var(--ink);
  --radius: 12px;
  --font-size: 1rem;
  --font-sans: system-ui, Helvetica, Arial, sans-serif;
  --font-heading: Rockwell, "Roboto Slab", Georgia, "DejaVu Serif", serif;

  color-scheme: only light;
  font-size: 112.5%;
}

h2 { font: 700 1.6rem/1.2 var(--font-heading) }
h3 { font: 700 1.25rem/1.2 var(--font-heading); overflow-wrap: anywhere }
small { font-size: 0.9rem }
label, legend { font-size: 1rem; font-weight: 700 }
:focus-visible { outline: 4px solid #1446c0; outline-offset: 2px; box-shadow: 0 0 0 2px white }

/* Controls */

button, select, textarea, input:not([type="checkbox"]) {
  min-height: var(--touch);
  border: var(--line);
  font-size: 1rem;
}

textarea { min-height: 7rem; max-height: 12rem }
input[type="checkbox"] { width: 2rem; height: 2rem; border: var(--line) }
label:has(> [type="checkbox"]) { align-items: center; min-height: var(--touch) }

button { min-width: var(--touch); height: auto; font-weight: 700; line-height: 1.25; white-space: normal; touch-action: manipulation }
button:where(:not(.primary, .danger)), select, textarea, input:where(:not(:checked)) { background-color: white }
button > svg { width: 1.4rem; height: 1.4rem; flex: none; stroke-width: 2.5 }
button:disabled { border-style: dashed; opacity: 0.6 }
button[aria-pressed="true"] { color: black; background: var(--sun); box-shadow: inset 0 0 0 2px var(--ink) }

button small { font-weight: 400 }
button.two-lines { flex-direction: column; gap: 0; padding: 0.4rem 0.1rem }
button.danger { background: var(--red) }
button.remove { margin-inline-end: auto; border-color: var(--red); color: var(--red) }

fieldset { min-width: 0; margin: 0; padding: 0; border: 0 }
.choices { display: flex; flex-wrap: wrap; gap: 0.5rem }
.choices > button { flex: 1 1 auto }
.choices.swatches > button { flex: none; padding: 0.4rem }

.zone-toggles { display: grid; grid-template-columns: repeat(auto-fill, minmax(10.5rem, 1fr)); gap: 0.5rem }
.zone-toggle { gap: 0.35rem; padding: 0.3rem 0.4rem; font-size: 0.95rem }
.zone-toggle span { flex: 1; text-align: start; overflow-wrap: anywhere }
.zone-toggle[aria-pressed="false"] { border-style: dashed }
.zone-toggle[aria-pressed="true"] { background: #fff1b3 }

.notice { padding: 0.7rem 1rem; border: var(--line); border-radius: var(--radius); color: black; background: #fff1b3 }
.notice.problem { border-color: var(--red); background: #ffe9e6; font-weight: 700; overflow-wrap: anywhere }

.multi-select { border: var(--line); background: white }
.multi-select input { border: 0; outline: 0; box-shadow: none }
.multi-select:focus-within { outline: 4px solid #1446c0; outline-offset: 2px }
.chip { height: auto; background: #fff1b3; font-weight: 700 }
.chip-remove { display: inline-grid; place-content: center; min-width: var(--touch); min-height: var(--touch) }
.floating-panel { border: var(--line) }
[role="option"] { border: 0 }
[role="option"][aria-selected="true"] { background: var(--sun) }

dialog { width: min(38rem, 100vw - 1.5rem); max-width: none; border: var(--line); background: var(--cream) }
dialog form { gap: 0.75rem }
dialog form > * { margin-block: 0 }

/* Steps */

[role="tablist"] { display: flex; flex-wrap: wrap; gap: 0.4rem; margin-bottom: 1.2rem; overflow: visible; border: 0; box-shadow: none }
[role="tab"] { position: relative; flex: 1 1 auto; margin: 0; padding: 0 0.5rem; border-radius: var(--radius); color: var(--ink); box-shadow: none }
[role="tab"][aria-selected="true"] { color: white; background: var(--ink) }
[role="tab"] b { font-family: var(--font-heading); color: var(--red) }
[role="tab"][aria-selected="true"] b { color: var(--sun) }
[role="tabpanel"] { padding: 0 }

@media (width < 960px) {
  [role="tablist"] { display: grid; grid-template-columns: repeat(auto-fit, minmax(4.5rem, 1fr)) }
  [role="tab"] { flex-direction: column; gap: 0; padding: 0.25rem 0; font-size: 0.9rem }
}

.work { display: grid; grid-template-columns: minmax(0, 1fr); gap: 1.1rem }
.work > * { margin-block: 0 }
.work > header { display: flex; flex-wrap: wrap; align-items: center; gap: 0.6rem }
.work > header > hgroup { flex: 1 1 10rem }
.beside-preview { display: grid; grid-template-columns: minmax(0, 1fr); align-items: start; gap: 1.5rem }

@media (width >= 960px) {
  .beside-preview { grid-template-columns: minmax(0, 6fr) minmax(0, 5fr) }
}

.work :is(table, th, td) { font-size: 1rem }
.work th { font-weight: 700 }
.work :is(nav, th) button { min-width: var(--touch); min-height: var(--touch) }
.work td { padding-block: 0.4rem; vertical-align: middle; overflow-wrap: anywhere }
.work td button { white-space: nowrap }

/* This is a pass on the grass, with its controls beside it. */
.pass-card { display: flex; flex-wrap: wrap; overflow: hidden; border: var(--line); border-radius: 1rem; background: white }
.pass-card > figure { display: grid; flex: 1 1 15rem; align-items: center; margin: 0; padding: 1rem; background: var(--grass) }
.pass-card > .work { flex: 9 1 22rem; align-content: center; gap: 0.7rem; padding: 0.9rem }

/* Drawings */

svg.swatch { width: 2.2rem; height: 2.2rem; flex: none }
.pass-picture { display: block; width: 100%; overflow: visible; user-select: none }
.pass-picture .hole { fill: var(--grass); stroke: white; stroke-width: 8 }

/* Paper */

@page { size: portrait; margin: 10mm }

@media screen {
  .print-advice { display: none }
}

@media print {
  :root { --background: white }
  :is(.masthead, .notice, [role="tablist"], .work, .beside-preview, dialog) { display: none !important }
  :focus-visible { outline: 0; box-shadow: none }
  .app:has(.papers) .print-advice { display: none }
}
