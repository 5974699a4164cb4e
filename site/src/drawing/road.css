svg { display: block; width: 100%; height: auto }

.road { fill: #6d685e }
.road-marks { stroke: var(--newsprint); stroke-width: 1.5; stroke-dasharray: 24 36 }
.weight-arrow { fill: var(--ink) }
.weight { font: 700 calc(var(--picture-text, 17px) * var(--label-zoom, 1)) var(--font-sans); text-anchor: middle; fill: var(--ink) }

@media screen and (prefers-reduced-motion: no-preference) {
  .road-marks { animation: pass 0.9s linear infinite }
}
@keyframes pass { to { stroke-dashoffset: -60 } }
