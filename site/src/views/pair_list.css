.pairs { display: grid; grid-template-columns: minmax(0, 1fr); align-content: start; gap: 0.75rem; }
.pairs :global(tr:has([aria-current="true"])) { --row-background: var(--muted); }
button { white-space: nowrap; font-weight: 600; }
label { color: var(--muted-foreground); font-weight: 400; }
