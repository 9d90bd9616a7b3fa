.grain { fill: none; stroke: #2e1809; stroke-opacity: 0.25; stroke-width: 0.5 }
.nails { stroke: #24150c; stroke-width: 1.7; stroke-linecap: round }

.chalk { fill: none; stroke-width: 1.8; stroke-linecap: round; stroke-linejoin: round }
.chalk text { font: bold 9px var(--font-chalk); stroke: none; text-anchor: middle; text-transform: uppercase }

.arrows { stroke: var(--chalk-yellow); stroke-opacity: 0.85 }

.mark { color: var(--chalk-yellow); stroke: currentColor; stroke-width: 2.4 }
.mark.hit { color: #9cf0bd; opacity: 0.6 }
.mark circle { fill: #fff3b0; fill-opacity: 0.28 }
.mark text { fill: currentColor; font-size: 28px }

.hazard { stroke: var(--chalk-pink); stroke-opacity: 0.85 }
.hazard text { fill: var(--chalk-pink) }
.hatching { stroke-width: 15; stroke-dasharray: 1.6 6; stroke-linecap: butt }
