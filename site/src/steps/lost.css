.part { padding-top: 1.1rem; border-top: var(--line) }
