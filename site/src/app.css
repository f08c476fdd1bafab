@media screen {
  .app { padding: 2.5rem max(1rem, 50% - 36rem) 3rem }

  /* This is the striped awning along the top. */
  .app::before {
    content: "";
    position: absolute;
    inset: 0 0 auto;
    height: 32px;
    background: repeating-linear-gradient(90deg, var(--red) 0 48px, #f3dfb4 48px 96px);
    mask: radial-gradient(circle at 24px 8px, black 23.5px, transparent 24.5px) 0 0 / 48px 32px,
      linear-gradient(black 8px, transparent 8px);
  }
}

.masthead { display: flex; flex-wrap: wrap; align-items: center; gap: 0.6rem; margin-bottom: 0.9rem }
.masthead hgroup { display: flex; flex: 1 1 auto; flex-flow: row wrap; align-items: baseline; gap: 0 1rem }
.masthead p { margin: 0 }
h1 { font-size: 2rem; font-weight: 800 }
h1 :global(svg) { display: inline; width: 1.6rem; height: 1.6rem; margin-right: 0.4rem; color: var(--red); stroke-width: 2.6 }

@media (width < 1200px) {
  .masthead p { display: none }
}

@media (width < 760px) {
  .masthead { gap: 0.4rem }
  .masthead hgroup { flex-basis: 100% }
  .masthead > :global(button) { flex: auto; padding-inline: 0.3rem; font-size: 0.9rem }
  .masthead > :global(button > svg) { display: none }
}

.notice { margin-bottom: 0.9rem }
.count { position: absolute; top: -0.5rem; right: -0.4rem; min-width: 1.7rem; padding: 0.1rem 0.3rem; border: var(--line); border-radius: 1rem; color: black; background: var(--sun) }
