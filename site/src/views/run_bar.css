.runs { display: flex; align-items: center; gap: 0.6rem; }
.runs > button:not(.ghost) { border: 1px solid var(--border); background: var(--card); }
.open-run { display: grid; grid-template-columns: minmax(0, 1fr); gap: 0.75rem; margin: 0; padding: 0; }

/* With no room beside the gel's name, the tabs get a line just above what they switch. */
@media (max-width: 78rem) {
  .runs { order: 1; flex-basis: 100%; }
  .runs > :global([role="tablist"]) { flex: 1; }
}
