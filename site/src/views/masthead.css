header { display: flex; flex-wrap: wrap; align-items: center; gap: 0.25rem 1.25rem; padding: 0.65rem 0; }
h1 { font-size: 1.45rem; letter-spacing: -0.01em; }
.subject { display: flex; flex-wrap: wrap; align-items: baseline; gap: 0 0.6rem; margin-inline-end: auto; }
.subject i { color: var(--primary-text); font-family: var(--font-heading); font-size: 1.1rem; }
.subject span { color: var(--muted-foreground); }
.row :global(:is(button, .button)) { border: 1px solid var(--border); background: var(--card); }
