svg { display: block; width: 100%; height: auto }

.pavement { fill: #6d685e; stroke: none }
.concrete { fill: #a39c8d; stroke: none }
.indoors { fill: #ece6d8; stroke: none }
.grass { fill: #b3bf94; stroke: none }
.trunk { fill: #8a7358; stroke: none }
.cable { stroke-width: 1.2 }
.pull { fill: none; stroke: var(--blue); stroke-width: 2.2 }

.headroom { color: var(--green) }
.headroom.too-low { color: var(--red) }
.gap { fill: currentColor; opacity: 0.2 }
.level { stroke: currentColor; stroke-dasharray: 5 3 }
text { font: 700 calc(var(--picture-text, 14px) * var(--label-zoom, 1)) var(--font-sans); text-anchor: end; fill: var(--soft-ink); stroke: var(--newsprint); stroke-width: 5; stroke-linejoin: round; paint-order: stroke }
