.seats { max-width: 100rem; margin-inline: auto; padding: clamp(0.75rem, 2vw, 1.5rem) }

h1 { margin: 0 0 0.75rem; color: var(--gold); font-size: clamp(1.4rem, 2.6vw, 2rem) }

.screen { position: relative; border-radius: 0.5rem; overflow: hidden }

.transport { display: flex; gap: 0.75rem; align-items: center; margin-block: 0.75rem }
.transport input { flex: 1; min-width: 0 }
.clock { color: var(--faded); font-variant-numeric: tabular-nums; white-space: nowrap }
