.pad {
  display: grid;
  grid-template: ". forward ." 2.6rem "left back right" 2.6rem "go kick kick" 2.2rem / 3rem 3rem 3rem;
  gap: 0.35rem;
}

button {
  display: grid;
  place-items: center;
  border: 1px solid #ffffff30;
  border-radius: 0.5rem;
  background: #150a0da0;
  color: var(--cream);
  font-size: 1.3rem;
  touch-action: none;
}
button[aria-pressed="true"] { background: var(--gold); color: var(--night) }

.forward { grid-area: forward }
.left { grid-area: left }
.back { grid-area: back }
.right { grid-area: right }
.kick { grid-area: kick; font-size: 0.9rem }
.go { grid-area: go; font-size: 0.9rem }

/* A wheel takes two buttons at once, so each thumb gets one axis. Go is for the left thumb,
   since most routines need the right one. */
@media (pointer: coarse), (width < 52rem) {
  .pad {
    grid-template:
      "go   go    . kick forward" 3.5rem
      "left right . kick back" 3.5rem
      / minmax(0, 4.5rem) minmax(0, 4.5rem) 1fr minmax(0, 4.5rem) minmax(0, 4.5rem);
  }
}
