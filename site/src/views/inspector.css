aside {
  display: flex;
  flex-direction: column;
  gap: 0.7rem;
  padding: 0.75rem 0.9rem;
  border-inline-start: 1px solid #1d2b2b;
  background: #101b1d;
  outline: none;
}

/* On a wide screen the gel sets the bench's height, so nothing below it moves when the selection changes. */
@media (min-width: 78rem) {
  aside { contain: size; overflow-y: auto; }
}

h2 { font-size: 1.15rem; }
ol { columns: 2; margin: 0; padding: 0; list-style: none; }
ol li { padding: 0.2rem 0; border-bottom: 1px solid #1d2b2b; white-space: nowrap; }
ol li::before { content: attr(data-well); display: inline-block; width: 1.7rem; color: var(--muted-foreground); }
ol.rerun li::before { width: 2.2rem; }
.ladder { color: var(--reference); }

ul { display: grid; grid-template-columns: 1fr 1fr; gap: 0.3rem 1rem; margin: auto 0 0; padding: 0; list-style: none; }
ul li { margin: 0; }
ul li::before { content: "[ ] "; font-weight: 700; }
.certain { color: var(--clear); }
.uncertain { color: var(--uncertain); }
.unsized { color: var(--unsized); }
