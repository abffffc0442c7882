figure {
  display: grid;
  grid-template-columns: minmax(0, 1fr);
  align-self: start;
  gap: 0.7rem;
  margin: 0;
  padding: 0.8rem;
  border-radius: 10px;
  background: #0a1416;
  color: var(--foreground);
}

figcaption { display: flex; flex-wrap: wrap; align-items: center; gap: 0.5rem; margin: 0; }
select { flex: 1 1 8rem; width: auto; max-width: 13rem; }
.with-rerun select { flex-basis: 12rem; }
p { color: var(--muted-foreground); }

.strip, svg { display: block; width: 100%; }
.strip { border-radius: 4px; }
.strip-label { display: block; margin-block: 0.3rem 0.1rem; color: var(--muted-foreground); }

text { fill: currentColor; text-anchor: middle; }
.symbol { font-size: 13px; font-weight: 700; }
.size { font-size: 7.5px; }
.both_present { color: #96eca0; }
.both_absent { color: #7d8c89; }
.differ { color: #ff8478; }
.unknown { color: #ffb84d; }

/* The sizes would be too small to read. */
@media (max-width: 34rem) {
  .size { display: none; }
  .symbol { font-size: 20px; translate: 0 8px; }
}
