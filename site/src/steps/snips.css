section:focus-visible { outline: 0; box-shadow: none }
.pass-card > figure { padding-bottom: 1.8rem }
.pass-number { padding: 0.3rem 0.6rem; border-radius: 0.5rem; color: white; background: var(--ink); font-size: 1.25rem }

.all-clear { display: grid; justify-items: center; gap: 0.5rem; padding: 1rem; border: 3px dashed; border-radius: 1rem; text-align: center }
.all-clear > * { margin: 0 }
.all-clear :global(svg) { width: 4rem; height: 4rem; color: var(--red) }

.finishing .loose { opacity: 0; transition: 0.65s ease-in }

@media (prefers-reduced-motion: no-preference) {
  .loose { transform-box: fill-box; transform-origin: center }
  .finishing .loose { transform: translateY(110%) rotate(28deg) }
}
