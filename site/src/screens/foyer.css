.foyer { display: grid; gap: 1.5rem; max-width: 84rem; margin-inline: auto; padding: clamp(1rem, 2.5vw, 2rem) }

.poster { display: grid; grid-template: "title trailer" "tickets trailer" / minmax(0, 5fr) minmax(0, 8fr); gap: 1rem 2.5rem }
header { grid-area: title; align-self: end }
.trailer { grid-area: trailer; align-self: center; border-radius: 0.5rem; overflow: hidden }

h1 { margin: 0 0 0.6rem; color: var(--gold); font-size: clamp(2.6rem, 5.4vw, 4.5rem); line-height: 1; text-shadow: 0.05em 0.05em 0 #921622 }
h2 { margin: 0 0 0.4rem; color: var(--gold); font: bold 1.45rem var(--font-heading) }
p { margin: 0; color: var(--faded) }
p b { color: var(--cream) }
header p { color: var(--cream); font: italic 1.15rem / 1.35 var(--font-heading) }

.tickets { grid-area: tickets; display: grid; gap: 0.6rem; align-content: start; scroll-margin-block: 0.25rem }
.ticket {
  display: grid;
  grid-template-columns: 1fr auto;
  gap: 0 0.5rem;
  padding: 0.6rem 1rem;
  border-left: 0.9rem solid #b0202a;
  border-radius: 0.35rem;
  background: var(--cream);
  color: #2c1219;
  text-align: start;
  transition: translate 0.15s, background 0.15s;
}
.ticket:hover, .ticket:focus-visible { translate: 0.35rem; background: #ffe29a }
.ticket b { font: bold 1.35rem / 1.2 var(--font-heading) }
.billing { grid-area: 2 / 1 }
.invitation { grid-area: 2 / 2; justify-self: end; color: #8c1410; font-weight: bold }

.lessons { display: grid; grid-template-columns: repeat(auto-fit, minmax(12.5rem, 1fr)); gap: 1rem 2.5rem }

@media (width < 52rem) {
  .poster { grid-template: "title" "trailer" "tickets" / minmax(0, 1fr) }
}

/* All three tickets have to fit in the window at once. */
@media (height < 20rem) {
  .tickets { gap: 0.25rem }
  .ticket { padding-block: 0.15rem }
}
