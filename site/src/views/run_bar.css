.runs { display: flex; align-items: center; gap: 0.75rem; }
.runs > button { flex: none; }
.runs > button:not(.ghost) { border: 1px solid var(--border); background: var(--card); }
.ghost { margin-inline-start: auto; }
