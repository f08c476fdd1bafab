.outcome > .stack { flex: 1 1 16rem; gap: 0.3rem }
