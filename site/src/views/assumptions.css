p { margin: 0; font-size: 0.875rem; color: var(--soft-ink) }

.limits { margin-top: 0.75rem }

/* On a phone, the last tab would otherwise be out of sight. */
.assumptions :global([role=tablist]) { flex-wrap: wrap; row-gap: 0 }

.rulebook, .sums { columns: 3 19rem; column-gap: 2rem; margin: 0; padding: 0; font-size: 0.875rem; line-height: 1.4 }
.rulebook li { margin: 0 0 0.625rem 1.75rem; break-inside: avoid }
.rulebook li::marker { font: 700 1rem var(--font-heading) }
.sums { list-style: none }
.sums li { margin: 0 0 0.625rem; break-inside: avoid }
