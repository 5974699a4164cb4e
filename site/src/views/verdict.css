#verdict { scroll-margin: 0.75rem; outline: none }
p { margin: 0; font-size: 0.875rem; color: var(--soft-ink) }
button:not(.primary) { height: auto; max-width: 100%; border: 1px solid #a9a18f; white-space: normal; background: white }

.progress { display: flex; flex-wrap: wrap; align-items: center; gap: 0.5rem }
.progress > div { flex: 1 1 20rem }

.trouble { display: grid; gap: 0.375rem; padding: 0.625rem 0.875rem; border-top: 3px solid var(--red); background: var(--red-wash) }
.trouble h2 { color: var(--red) }
.cases { display: grid; grid-template-columns: repeat(auto-fit, minmax(min(22rem, 100%), 1fr)); gap: 0.5rem 1.5rem }
.cases h3 { font: 700 0.875rem/1.4 var(--font-sans) }
footer { display: flex; flex-wrap: wrap; align-items: center; gap: 0.375rem }
footer p { flex: 1 1 14rem; font-size: 0.75rem }
