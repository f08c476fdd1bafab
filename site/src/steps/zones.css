.spots {
  display: grid;
  grid-template-columns: repeat(auto-fill, minmax(14rem, 1fr));
  gap: 0.6rem;
  margin: 0;
  padding: 0;
  list-style: none;
}

.spots li { display: grid; margin: 0 }
.spot { justify-content: start; gap: 0.7rem; padding: 0.6rem 0.8rem; text-align: start }
.spot b { min-width: 1.1rem; font: 700 1.2rem var(--font-heading); white-space: nowrap }
.spot span { display: grid; overflow-wrap: anywhere }
.spot.vacant { border-style: dashed; background: none; opacity: 1 }
.spot.vacant > :global(svg) { margin-inline: 0.4rem }
.obstacle { margin: 0; font-weight: 700; overflow-wrap: anywhere }
.moves { display: grid; margin: 0; overflow-wrap: anywhere }
