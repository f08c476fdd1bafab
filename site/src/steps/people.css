.tab-strip { display: flex; gap: 2px; width: fit-content; max-width: 100%; border-top: 5px solid var(--ink) }
.tab-strip span { flex: 0 1 auto; width: clamp(1.3rem, 3vw, 2rem) }
.tab-strip :global(svg.swatch) { display: block; width: 100%; height: auto }
