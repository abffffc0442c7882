.runs { display: flex; align-items: center; gap: 0.75rem; }
.runs > :global([role="tablist"]) { flex: 1; }
.runs > button:not(.ghost) { border: 1px solid var(--border); background: var(--card); }
.open-run { display: grid; grid-template-columns: minmax(0, 1fr); gap: 0.75rem; margin: 0; padding: 0; }
