.tab-strip { display: flex; gap: 2px; width: fit-content; max-width: 100%; border-top: 5px solid var(--ink) }
.tab-strip span { flex: 0 1 auto; width: clamp(1.3rem, 3vw, 2rem) }
.tab-strip :global(svg.swatch) { display: block; width: 100%; height: auto }

.people :global(:is(table, th, td)) { font-size: 1rem }
.people :global(th) { font-weight: 700 }
.people :global(:is(nav, th) button) { min-width: var(--touch); min-height: var(--touch) }
.people :global(td) { padding-block: 0.4rem; vertical-align: middle; overflow-wrap: anywhere }
.people button { white-space: nowrap }
