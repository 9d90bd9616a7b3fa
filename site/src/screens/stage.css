.stage {
  position: fixed;
  inset: 0;
  display: grid;
  grid-template:
    "header header header" 0
    ".      news   ." 3rem
    "gauges floor  crib" minmax(0, 1fr)
    "prompt prompt prompt" auto
    / 16rem minmax(0, 1fr) 16rem;
  padding: 1rem 1.5rem;
  overflow: hidden;
  -webkit-user-select: none;
  user-select: none;
}

/* The cloth spills out of the picture's cell, and fills the window behind everything else. */
.picture { grid-area: floor; z-index: -1; min-height: 0 }
.picture :global(svg) { overflow: visible }

header { grid-area: header; display: flex; align-items: start; justify-content: space-between }
.gauges { grid-area: gauges; display: grid; gap: 1.25rem; align-content: start; padding-top: 2rem }
.controls { position: absolute; inset: auto 1.5rem 1rem }
aside { grid-area: crib; justify-self: end; padding-top: 1vh }

.news { grid-area: news; display: grid; place-items: center; text-align: center }
.news p { margin: 0 }
.heard { font: italic clamp(1.05rem, 2vw, 1.5rem) / 1.15 var(--font-heading); text-shadow: 0 1px 8px #000 }
.strain-warning { padding: 0.45rem 1rem; border-radius: 2rem; background: #c81e10; color: white; font-size: clamp(0.85rem, 1.6vw, 1.2rem); font-weight: bold; box-shadow: 0 0 2.5rem var(--alarm) }

.prompt {
  grid-area: prompt;
  justify-self: center;
  width: min(100% - 22rem, 44rem);
  margin: 0;
  padding: 0.5rem 1rem 0.7rem;
  border-radius: 0.5rem;
  background: var(--cream);
  color: #2c1219;
  font: bold clamp(1rem, 1.8vw, 1.3rem) / 1.2 var(--font-heading);
  text-align: center;
}
.prompt small { display: block; color: #8c1410; font: 0.65rem / 1.6 var(--font-sans); letter-spacing: 0.15em; text-transform: uppercase }

/* It goes below the player's own hooves, where there's nothing to read. */
.retake { grid-area: floor; place-self: end center; margin: 0 0 0.15rem; padding: 0.15rem 0.9rem; border: 1px solid var(--gold); border-radius: 2rem; background: var(--night); color: var(--gold); font: bold 1rem / 1.2 var(--font-heading); font-variant-numeric: lining-nums; white-space: nowrap }
.retake.counting { background: var(--gold); color: var(--night); font-size: clamp(1rem, 3.5dvh, 1.75rem) }

.curtain {
  position: absolute;
  inset: 0;
  border-bottom: 1rem solid var(--gold);
  background: repeating-linear-gradient(90deg, #620c17, #b0202a 2.5rem, #620c17 5rem);
  pointer-events: none;
  animation: rise 0.6s ease-in both;
}
.curtain.falling { animation: fall 0.7s ease-out both }

@keyframes rise { to { translate: 0 -100% } }
@keyframes fall { from { translate: 0 -100% } }

@media (pointer: coarse), (height < 30rem), (width < 52rem) {
  .stage { grid-template-columns: 14rem minmax(0, 1fr) 14rem }
  .prompt { width: max(100% - 21rem, 14rem) }
  aside { display: none }
}

@media (orientation: portrait) {
  .stage {
    grid-template: "header" "gauges" "news" 3.2rem "floor" minmax(0, 1fr) "prompt" "controls" / minmax(0, 1fr);
    padding: 0.75rem;
  }
  .gauges { grid-template-columns: minmax(0, 8fr) minmax(0, 5fr); gap: 0.75rem; padding-top: 0.4rem; font-size: 0.8rem }
  .prompt { width: 100%; min-height: 4.8rem }
  .controls { position: static; grid-area: controls; padding-top: 0.6rem }
  aside { display: none }
}

@media (prefers-reduced-motion: reduce) {
  .curtain { display: none }
}
