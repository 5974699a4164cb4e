p { margin: 0; font-size: 0.875rem; color: var(--soft-ink) }
mark { padding: 0 0.25rem; background: #fbe3a4; color: var(--ink) }

.invitation { display: grid; justify-items: center; gap: 0.75rem; padding: 1.75rem 1rem; border: 1px dashed #a9a18f; text-align: center }

/* However many there are, they stay in one row, which scrolls sideways. */
.rivals { display: grid; grid-auto-flow: column; grid-auto-columns: minmax(15rem, 36rem); gap: 1rem; overflow-x: auto; outline: none }
.rival { --picture-text: 30px; display: grid; gap: 0.5rem; align-content: start; padding: 0.625rem 0.875rem 0.875rem; border: 1px solid var(--hairline); border-top: 3px solid var(--ink); background: white }
.rival header { display: flex; align-items: center; justify-content: space-between }
.rival h3 { font-size: 1.0625rem }
.unworkable { border-top-color: var(--red); background: var(--red-wash) }
.objections { color: var(--red) }

dl { display: block; margin: 0; font-size: 0.875rem }
dl div { display: flex; justify-content: space-between; padding-block: 0.25rem; border-top: 1px solid var(--wash) }
dt { font-weight: 400; color: var(--soft-ink) }
dd { margin: 0 }
