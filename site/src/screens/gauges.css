.tally { display: flex; gap: clamp(1rem, 2.5vw, 2rem); margin: 0; white-space: nowrap }
.tally dt { color: var(--faded); font-size: 0.7rem; letter-spacing: 0.12em; text-transform: uppercase }
.tally dd { margin: 0; font: bold clamp(1.25rem, 2.4vw, 1.9rem) / 1.15 var(--font-heading); font-variant-numeric: lining-nums tabular-nums }

.gauge { --tone: var(--cream); color: var(--faded) }
.gauge.good { --tone: #7fe0a8 }
.gauge.firm { --tone: #ffb02e }
.gauge.bad { --tone: var(--alarm) }
.gauge p { margin: 0 0 0.3rem; white-space: nowrap }
.gauge b { color: var(--tone) }

.track { position: relative; height: 0.55rem; border-radius: 1rem; background: #ffffff22; overflow: hidden }
.level { height: 100%; background: var(--tone) }
.notch { position: absolute; inset-block: 0; width: 3px; background: var(--night) }
