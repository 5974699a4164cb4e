.situation { display: grid; grid-template-columns: var(--side-column) minmax(0, 1fr); gap: 0.75rem var(--gutter) }
header { grid-column: 1 / -1; display: grid; grid-template-columns: subgrid; align-items: center; row-gap: 0.5rem }

.puzzles { display: flex; flex-wrap: wrap; gap: 0.375rem }
.puzzles button { min-height: 1.75rem; padding: 0 0.75rem; border: 1px solid var(--hairline); border-radius: 1rem; font-size: 0.8125rem; background: none; box-shadow: none }
.puzzles button:hover { border-color: var(--ink) }
.puzzles button[aria-pressed=true] { background: var(--ink); border-color: var(--ink); color: white }

.story { margin: 0; font: 1.0625rem/1.4 var(--font-heading) }

.settings { display: grid; gap: 0.625rem; align-content: start }
.fields { display: flex; flex-wrap: wrap; gap: 0.5rem }
.fields label { flex: 1 1 7rem; gap: 0.125rem; grid-template-rows: auto 1fr }
.fields :is(.vehicle, .load) { flex-basis: 13.5rem }
.fields label, .ticks span { font-size: 0.75rem; font-weight: 700 }
.fields select, .fields input { width: 100%; min-width: 0; align-self: center; font-size: 0.8125rem; font-weight: 400 }

.ticks { display: flex; flex-wrap: wrap; align-items: center; gap: 0.375rem 1.125rem }
.ticks label { font-size: 0.8125rem }

@media (max-width: 62rem) {
  .situation { grid-template-columns: minmax(0, 1fr) }
}

/* On a phone the trucks share one line under their heading, and each has room for a finger. */
@media (max-width: 30rem) {
  .trucks { gap: 0 }
  .trucks span { flex-basis: 100% }
  .trucks label { flex: 1 1 auto; min-height: 2.75rem; padding-block: 0.75rem }
}
