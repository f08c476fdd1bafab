.pacer { display: flex; align-items: center; gap: 0.25rem }
.pacer button { padding-inline: 0.5rem }
.pacer p { display: grid; min-width: 5.2rem; margin: 0; text-align: center }

.scene, .close-up { overflow: hidden; border: var(--line); border-radius: 1rem }
.scene > div { position: relative; height: 26rem }
.backdrop { width: 100%; height: 100% }

/* The eyes stay at one height as the wearer walks away, until the pass would drop out of view. */
.wearer { position: absolute; top: 63%; left: 50%; max-width: none; translate: -50% min(-34% - 10.2rem, -50.8%) }

@media (prefers-reduced-motion: no-preference) {
  .wearer { transition: width 0.6s ease-in-out }
}

.close-up { display: grid; gap: 0.6rem; padding: 0.6rem 1rem 1rem; color: white; text-align: center; background: var(--grass) }
.lens { container-type: inline-size; width: 100%; margin-inline: auto }

.in-glare { filter: contrast(0.45) brightness(1.4) }
.in-dusk { filter: brightness(0.45) saturate(0.45) }
.in-gray { filter: grayscale(1) }

.readings { display: grid; gap: 0.4rem; margin: 0; padding: 0 }
.readings li { display: grid; grid-template-columns: 5rem 1fr 6.5rem; align-items: center; gap: 0.5rem; margin: 0 }
.readings b { padding: 0.15rem; border-radius: 1rem; color: white; text-align: center }
.readings .is-clear { background: var(--grass) }
.readings .is-hard { color: black; background: var(--sun) }
.readings .is-lost { background: var(--red) }
