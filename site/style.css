@import "stet/look";

@palette { color: #1f5f8b; gray: warm; buttons: ink }

/* The page is set like a newspaper explainer: ink on newsprint, with color kept for meaning. */
:root {
  --radius: 3px;
  --font-heading: Charter, "Bitstream Charter", Georgia, "Liberation Serif", serif;
  --font-sans: "Helvetica Neue", Helvetica, Arial, sans-serif;
  --side-column: 22rem;
  --gutter: 2rem;
  --newsprint: #faf7f0;
  --ink: #1e1c19;
  --soft-ink: #625c52;
  --hairline: #d8d1c2;
  --wash: #f0ebdf;
  --amber: #f3b229;
  --cargo: #a97fc6;
  --blue: #1f5f8b;
  --green: #1f7049;
  --red: #b5301f;
  --red-wash: #fbebe5;
}

body { background: var(--newsprint); color: var(--ink) }
h1, h2, h3 { margin: 0; font-family: var(--font-heading); font-weight: 700 }
h2 { font-size: 1.375rem }

.paper { max-width: 88rem; margin-inline: auto; padding: 0 clamp(1rem, 2.5vw, 2rem) 4rem }
.paper main { display: grid; grid-template-columns: minmax(0, 1fr); gap: 1rem }

.masthead {
  display: flex;
  flex-wrap: wrap;
  align-items: center;
  gap: 0.5rem 1.25rem;
  margin-bottom: 0.75rem;
  padding-block: 0.875rem 0.625rem;
  border-bottom: 4px double var(--ink);
}
.masthead h1 { margin-inline-end: auto; font-size: clamp(1.875rem, 3.4vw, 2.625rem); letter-spacing: -0.02em }
.masthead p { flex: 1 1 12rem; max-width: 24rem; margin: 0; font-size: 0.75rem; line-height: 1.35; color: var(--soft-ink) }

.kicker { margin: 0; font: 700 0.6875rem/1.3 var(--font-sans); letter-spacing: 0.08em; text-transform: uppercase; color: var(--soft-ink) }

.workbench { display: grid; grid-template-columns: var(--side-column) minmax(0, 1fr); gap: 1.5rem var(--gutter); padding-top: 0.75rem; border-top: 1px solid var(--ink) }
.explainer { display: grid; grid-template-columns: minmax(0, 1fr); gap: 0.875rem; align-content: start }

.chapter { display: grid; grid-template-columns: minmax(0, 1fr); gap: 0.75rem; margin-top: 1.25rem; padding-top: 0.75rem; border-top: 1px solid var(--ink) }
.chapter > header { display: flex; flex-wrap: wrap; align-items: center; justify-content: space-between; gap: 0.5rem 1rem }

.reasons { margin: 0; padding-inline-start: 1.125rem; font-size: 0.875rem; line-height: 1.4 }
.reasons li { margin: 0 }
.reasons small { white-space: nowrap; color: var(--soft-ink) }

@media (max-width: 62rem) {
  .workbench { grid-template-columns: minmax(0, 1fr) }
}

@page { margin: 0.5in }

@media print {
  body { background: none }
  .paper { padding: 0 }
  .paper:has(dialog[open]) > :is(header, main) { display: none }
}
