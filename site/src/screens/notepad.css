.notepad { --note-height: 2.5rem }
h2 { margin: 0 0 0.4rem; color: var(--gold); font: bold 1.15rem var(--font-heading) }

/* The padding keeps a note that has the focus clear of the marked one. */
ol { max-height: 11.5rem; margin: 0; padding: 0; overflow-y: auto; scroll-padding-block: var(--note-height); border-radius: 0.5rem; background: #22100f; list-style: none }
li { display: flex; gap: 0.5rem; align-items: center; min-height: var(--note-height); margin: 0; padding-inline-end: 0.5rem; border-bottom: 1px solid #ffffff14 }

/* The marked note waits at the box's edge, so it's in sight without the box scrolling by itself. */
li[aria-current="true"] { position: sticky; z-index: 1; inset-block: 0; background: #4a2420; box-shadow: inset 0.25rem 0 var(--gold) }

.note { display: grid; flex: 1; grid-template-columns: 2.2rem 7.5rem minmax(0, 1fr); gap: 0 0.5rem; align-items: center; align-self: stretch; min-width: 0; padding: 0.3rem 0 0.3rem 0.8rem; line-height: 1.25; text-align: start; white-space: normal; outline-offset: -2px }
.note:hover b { text-decoration: underline }
.again { flex: none }
.time { color: var(--faded); font-variant-numeric: tabular-nums }
b::first-letter { text-transform: uppercase }
.outcome { color: var(--faded) }
.danced { color: #7fe0a8 }
.fumbled { color: var(--chalk-pink) }
.answer { color: var(--chalk-yellow); white-space: nowrap }

@media (width < 56rem) {
  ol { max-height: 65dvh }
}

@media (width < 42rem) {
  .notepad { --note-height: 4.25rem }
  .note { grid-template-columns: 2.2rem minmax(0, 1fr); align-content: center }
  .outcome { grid-column: 1 / -1 }
  .again { width: 5.5rem; min-height: 2.75rem; line-height: 1.15; white-space: normal }
}
