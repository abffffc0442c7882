ol {
  display: grid;
  grid-template-columns: repeat(4, minmax(0, 1fr));
  gap: 0.5rem;
  margin: 0;
  padding: 0;
  list-style: none;
}

li {
  display: flex;
  align-items: center;
  gap: 0.6rem;
  padding: 0.5rem 0.65rem;
  border: 1px solid var(--border);
  border-radius: 10px;
  background: var(--card);
}

li[aria-current="step"] { border-color: var(--primary); box-shadow: 0 0 0 1px var(--primary); }
li > div { display: grid; flex: 1; line-height: 1.3; }
small { color: var(--muted-foreground); font-variant-numeric: tabular-nums; }

.counter {
  display: grid;
  flex: none;
  place-items: center;
  width: 1.6rem;
  height: 1.6rem;
  border-radius: 50%;
  background: var(--secondary);
  font-weight: 600;
}

.done .counter { background: var(--success-soft); color: var(--success); }

@media (max-width: 72rem) {
  ol { grid-template-columns: repeat(2, minmax(0, 1fr)); }
}

@media (max-width: 38rem) {
  li { flex-wrap: wrap; gap: 0.4rem; padding: 0.5rem; }
  button { flex-basis: 100%; }
}
