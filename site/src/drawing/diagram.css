figure { margin: 0; container-type: inline-size; break-inside: avoid }
figcaption { display: flex; flex-wrap: wrap; justify-content: space-between; gap: 0.25rem 1rem }

.wheel-key, .wheel-key span { display: flex; align-items: center; gap: 0.25rem; font-weight: 400; letter-spacing: 0; text-transform: none }
.wheel-key { flex-wrap: wrap; gap: 0.125rem 0.75rem }
.wheel-key i { width: 1.3em; border-radius: 50%; background: #d9d4c8; font-style: normal; font-weight: 700; text-align: center }
.wheel-key .turns { background: #2b86c5; color: white }
.wheel-key .bound-for { height: 1.3em; border: 1px dashed; background: none }
.wheel-key .seized { color: var(--red) }

.annotations { display: grid; grid-auto-flow: column; grid-auto-columns: minmax(0, 1fr); margin: 0.25rem 0 0; padding: 0; list-style: none }
.annotations li { margin: 0 1rem 0 0; padding-bottom: 0.25rem; border-bottom: 1px solid; font-size: 0.8125rem; line-height: 1.3 }
.problem { color: var(--red) }

.leader path { fill: none; stroke: currentColor; stroke-width: 0.9 }
.dot, .pin circle { fill: currentColor; stroke: white; stroke-width: 1.25 }
.halo { fill: currentColor; fill-opacity: 0.16; stroke: currentColor; stroke-width: 2 }
.pin { display: none }
.pin text { fill: white; font: 700 26px var(--font-sans); text-anchor: middle }

@container (max-width: 34rem) {
  figure > :global(svg) { --picture-text: 28px }
  .annotations { display: block; padding-inline-start: 1.25rem; list-style: decimal }
  .annotations li { margin: 0; border: 0 }
  .leader path, .dot, .halo { display: none }
  .pin { display: inline }
}
