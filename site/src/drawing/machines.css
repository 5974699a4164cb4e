.world { stroke: var(--ink); stroke-width: 0.8; stroke-linejoin: round; stroke-linecap: round }

.car { fill: #b4c2c9 }
.paint { fill: var(--amber) }
.glass { fill: #f4f8f8 }
.steel { fill: #4a4741 }
.stripe { fill: var(--ink); stroke: none }
.seam { fill: none; stroke-width: 0.55 }
.headlamp { fill: #fffbe3; stroke-width: 0.5 }
.tail-lamp, .beacon { fill: #e8752a; stroke-width: 0.5 }
.arm { fill: none; stroke: #4a4741; stroke-width: 4.5 }
.ram { fill: none; stroke: #8d887d; stroke-width: 2.5 }
.cradle { fill: none; stroke: #c98a06; stroke-width: 3 }
.gear { fill: none; stroke: var(--green); stroke-width: 3.2 }
.gear.idle { stroke: var(--red) }
.cargo { fill: var(--cargo) }
.carrier { fill: none; stroke: #4a4741; stroke-width: 2 }
.outline { fill: var(--newsprint); fill-opacity: 0.4; stroke: var(--soft-ink); stroke-dasharray: 2.5 3 }

.wheel { stroke: none }
.tire { fill: #2a2824 }
.rim { fill: #d9d4c8 }
.wheel-turning .rim { fill: #2b86c5 }
.wheel-missing .tire { fill: var(--newsprint); stroke: var(--ink); stroke-width: 0.6; stroke-dasharray: 1.5 1.8 }
.wheel-missing .rim { fill: none }
.cross { stroke: var(--red); stroke-width: 2 }
.spin { fill: none; stroke: white; stroke-width: 1.3 }

@media screen and (prefers-reduced-motion: no-preference) {
  .spin { animation: spin 2s linear infinite }
}
@keyframes spin { to { transform: rotate(360deg) } }
