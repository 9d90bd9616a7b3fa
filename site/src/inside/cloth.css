.cloth { --thread: #d9bd94; stroke-linecap: round; stroke-linejoin: round }
.cloth.taut { --thread: #ffb02e }
.cloth.straining { --thread: var(--alarm) }

.shade { fill: none; stroke: #150a0d; stroke-opacity: 0.14 }
.dapples { fill: #0c0406; opacity: 0.4 }
.folds { fill: #ffc9a0; opacity: 0.04 }

.creases, .hem { fill: none; stroke: var(--thread); transition: stroke 0.1s }
.creases { stroke-width: 0.8 }
.hem { stroke-width: 4.5 }
.hem-stitching { fill: none; stroke: #54242a; stroke-width: 0.7; stroke-dasharray: 2.5 2.5 }

.stitch, .loose-thread { fill: none; stroke: var(--cream); stroke-width: 1.1 }
.loose-thread { stroke: var(--alarm) }
