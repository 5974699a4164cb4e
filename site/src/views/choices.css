.choices { display: grid; gap: 0.625rem; align-content: start }
header { display: flex; flex-wrap: wrap; align-items: baseline; justify-content: space-between }
header p { flex-basis: 100%; margin: 0; font-size: 0.8125rem; color: var(--soft-ink) }

.slot { display: grid; grid-template-columns: repeat(2, minmax(0, 1fr)); gap: 0.25rem }
.slot h3 { grid-column: 1 / -1 }

/* There's room for a caption of two lines, so that the buttons seldom move as captions change. */
.option {
  display: grid;
  grid-template-columns: minmax(0, 1fr);
  align-content: start;
  gap: 0.0625rem;
  min-height: 3.625rem;
  padding: 0.3125rem 0.5rem;
  border: 1px solid #a9a18f;
  border-radius: var(--radius);
  background: white;
  text-align: start;
  cursor: pointer;
  transition: background-color 0.15s, color 0.15s;
}
.option:hover { border-color: var(--ink) }
.option b { display: flex; align-items: center; justify-content: space-between; font-size: 0.8125rem; line-height: 1.3; letter-spacing: -0.01em }
.option small { font-size: 0.71875rem; line-height: 1.2; color: var(--soft-ink) }

.option[aria-pressed=true] { background: var(--amber); border-color: var(--ink) }
.option[aria-pressed=true] small { color: var(--ink) }
.option.blocked { border-color: var(--hairline); color: var(--soft-ink); background: repeating-linear-gradient(135deg, transparent 0 5px, var(--wash) 5px 8px) }
.option.blocked b { font-weight: 400 }
.option.asked { border-color: var(--red); box-shadow: 0 0 0 1px var(--red); background: var(--red-wash); color: var(--red) }
.option.blocked:hover { border-color: var(--red) }
.option.blocked[aria-pressed=true] { background: var(--red); border-color: var(--red) }
.option.blocked[aria-pressed=true] :is(b, small) { color: white }

/* On a narrow screen the diagram is far below the options, so a small picture stays in view. */
.glance { display: none }

@media screen and (max-width: 62rem) and (min-height: 32rem) {
  .glance { --picture-text: 28px; display: block; position: sticky; top: 0; z-index: 1; padding-inline: max(0px, 50% - 16rem); border-bottom: 1px solid var(--hairline); background: var(--newsprint) }
  .option { scroll-margin-top: 10rem }
}
