#results { display: grid; grid-template-columns: minmax(0, 1fr); gap: 0.75rem; scroll-margin: 0.75rem; }

section {
  --row-background: var(--card);
  --background: var(--card);
  display: grid;
  grid-template-columns: minmax(0, 1fr);
  gap: 0.9rem;
  padding: 1.1rem 1.25rem;
  border: 1px solid var(--border);
  border-radius: 12px;
  background: var(--card);
}

.waiting { gap: 0.3rem; padding-block: 2.5rem; text-align: center; }
header { display: flex; flex-wrap: wrap; align-items: center; gap: 0.6rem 1.25rem; }
hgroup { flex: 1 1 18rem; margin: 0; }
h2 { font-family: var(--font-heading); font-size: 1.35rem; }
.tolerance { display: flex; align-items: center; gap: 0.6rem; font-weight: 400; font-variant-numeric: tabular-nums; }
.tolerance input { width: 8rem; }

.pairs-and-strips { display: grid; align-items: start; grid-template-columns: minmax(0, 2fr) minmax(0, 3fr); gap: 1.25rem; }

section :global(#presence :is(td, th)) { height: auto; padding-block: 0.2rem; }
section :global(#presence :is(.call-cell, th:not(:has(button)))) { padding-inline: 0.15rem; text-align: center; }

@media (max-width: 72rem) {
  .pairs-and-strips { grid-template-columns: minmax(0, 1fr); }
}

@media (max-width: 38rem) {
  section { padding-inline: 0.75rem; }
}
