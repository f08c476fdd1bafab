@import "stet/look";

@palette { color: #14213d; gray: warm }

/* The page is for a tablet in the sun. So it's always dark on light, with thick edges and no gray text. */
:root {
  --ink: #14213d;
  --cream: #fffaf0;
  --sun: #ffd21f;
  --red: #a30f17;
  --grass: #14532d;
  --line: 3px solid var(--ink);
  --touch: 56px;

  --background: var(--cream);
  --foreground: #0b1222;
  --muted-foreground: #252f47;
  --border: var(--ink);
  --input: var(--ink);
  --radius: 12px;
  --font-size: 1rem;
  --font-sans: system-ui, Helvetica, Arial, sans-serif;
  --font-heading: Rockwell, "Roboto Slab", Georgia, "DejaVu Serif", serif;

  font-size: 112.5%;
}

h2 { font-size: 1.6rem; font-weight: 700 }
h3 { font-size: 1.2rem; font-weight: 700 }
small { font-size: 0.9rem }
label, legend { font-size: 1rem; font-weight: 700 }
:focus-visible { outline: 4px solid #1446c0; outline-offset: 2px; box-shadow: 0 0 0 2px white }

/* Controls */

button, select, textarea, input:not([type="checkbox"]) {
  min-height: var(--touch);
  border: var(--line);
  font-size: 1rem;
}

button { min-width: var(--touch); height: auto; font-weight: 700; touch-action: manipulation }
button > svg { width: 1.4rem; height: 1.4rem; flex: none; stroke-width: 2.5 }
button:disabled { border-style: dashed; opacity: 0.6 }
button[aria-pressed="true"] { color: black; background: var(--sun); box-shadow: inset 0 0 0 2px var(--ink) }

/* Drawings */

svg.swatch { width: 2.2rem; height: 2.2rem; flex: none }
.pass-picture { display: block; width: 100%; overflow: visible; user-select: none }
.pass-picture .hole { fill: var(--grass); stroke: white; stroke-width: 8 }
