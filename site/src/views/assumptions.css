p { margin: 0; font-size: 0.875rem; color: var(--soft-ink) }

.rulebook { columns: 3 19rem; column-gap: 2rem; margin: 0; padding: 0; font-size: 0.875rem; line-height: 1.4 }
.rulebook li { margin: 0 0 0.625rem 1.75rem; break-inside: avoid }
.rulebook li::marker { font: 700 1rem var(--font-heading) }
