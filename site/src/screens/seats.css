/* The picture's width comes from the window's. So if the notes bring a scroll bar, that takes its room
   from the margins. */
.seats {
  --margin: clamp(0.75rem, 2vw, 1.5rem);
  display: grid;
  grid-template-columns: min(100vw - 21.5rem - 2 * var(--margin), max(30rem, (100dvh - 13rem) * 16 / 9)) 20rem;
  gap: 0.75rem 1.5rem;
  place-content: center;
  min-height: 100dvh;
  padding: var(--margin);
}

header { display: flex; flex-wrap: wrap; gap: 0 1rem; align-items: center; margin-bottom: 0.6rem }
h1 { margin: 0; color: var(--gold); font-size: clamp(1.4rem, 2.6vw, 2rem); white-space: nowrap }
.caption { flex: auto; margin: 0; font: italic clamp(1rem, 1.8vw, 1.4rem) / 1.3 var(--font-heading); text-align: end }

.screen { border-radius: 0.5rem; overflow: hidden }

.transport { display: flex; gap: 0.75rem; align-items: center; margin-block: 0.75rem }
.transport input { flex: 1; min-width: 0 }
.clock { color: var(--faded); font-variant-numeric: tabular-nums; white-space: nowrap }

.highlights { display: flex; flex-wrap: wrap; gap: 0.4rem }
.highlights button { color: var(--chalk-yellow) }
.highlights .mishap { color: var(--chalk-pink) }

aside { grid-row: span 2; display: grid; gap: 1.1rem; align-content: start }
aside button { flex: 1 }
figure { position: relative; height: 14rem; margin: 0; border-radius: 0.5rem; overflow: hidden }
figcaption { position: absolute; top: 0.4rem; left: 0.6rem; margin: 0; color: var(--gold); font: bold 1rem var(--font-heading) }

/* Choosing a note needn't scroll the page just to show the top of the curtain. */
@media (width >= 56rem) {
  .screen { scroll-margin-top: -5rem }
}

@media (width < 56rem) {
  .seats { grid-template-columns: minmax(0, 1fr); gap: 1.5rem }
  .caption { flex-basis: 100%; text-align: start }
}
