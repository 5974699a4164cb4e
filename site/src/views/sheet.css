@media screen {
  .sheet-dialog { width: 54rem; max-width: calc(100vw - 1rem); background: white }
}

.sheet-tools { display: flex; flex-wrap: wrap; align-items: start; gap: 0.5rem; padding-bottom: 1rem; border-bottom: 1px dashed #a9a18f }
.sheet-tools textarea { flex: 1 1 14rem; width: auto; min-height: 0 }

.sheet { display: grid; grid-template-columns: minmax(0, 1fr); gap: 0.5rem; color: var(--ink); print-color-adjust: exact }
.sheet p { margin: 0 }
.sheet h2 { font-size: 1.75rem }
.sheet-story { font: 0.9375rem/1.35 var(--font-heading) }

dl { display: flex; flex-wrap: wrap; justify-content: space-between; gap: 0.25rem 1rem; margin: 0; padding-block: 0.3125rem; border-block: 1px solid var(--ink) }
dl div { display: block }
dd { margin: 0; font-size: 0.875rem; font-weight: 700 }

.note { padding: 0.25rem 0.625rem; border-left: 3px solid var(--amber); font-size: 0.875rem; white-space: pre-wrap; overflow-wrap: anywhere }

.others, .small-print { padding-top: 0.5rem; border-top: 1px solid var(--hairline); font-size: 0.8125rem; line-height: 1.3 }
.others ul { columns: 2 16rem; margin: 0.25rem 0 0; padding: 0; list-style: none }
.others li { margin: 0 0 0.1875rem; break-inside: avoid }

@media print {
  .sheet-dialog { padding: 0 }
  .sheet-tools { display: none }
  /* This fits the sheet on one page of Letter or A4, with room for a short note. */
  .sheet { zoom: 0.73; max-width: 52rem; margin-inline: auto }

  /* Cargo takes more words, so they use all of A4's width. The pictures are a tenth smaller than
     without it, but their labels aren't. drawing/diagram.stet aims its lines for this width. */
  .with-cargo { --label-zoom: 1.12; max-width: 59.5rem }
  .with-cargo :global(figure > svg) { width: 78%; margin-inline: auto }

  /* Saying which trucks are out can take the story onto another line, so the parts close up. */
  .with-trucks-out { gap: 0.3125rem }
}
