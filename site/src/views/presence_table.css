.call {
  display: inline-grid;
  place-items: center;
  width: 2.6rem;
  height: 1.45rem;
  min-height: 0;
  padding: 0;
  border-radius: 5px;
  font-weight: 600;
  text-align: center;
}

.present { background: light-dark(#1c7a55, #58c48f); color: light-dark(white, #06140d); }
.absent { color: var(--muted-foreground); font-weight: 400; }
.missing { border: 1px dashed var(--warning-mark); background: var(--warning-soft); color: var(--warning); }
.conflict { border: none; background: light-dark(#b3261e, #ff8478); color: light-dark(white, #200604); font-weight: 800; }
.selected { outline: 2px solid var(--foreground); outline-offset: 1px; }

.shares { --row-background: var(--muted); font-weight: 600; font-variant-numeric: tabular-nums; }

.struck { text-decoration: line-through; }

.legend { display: flex; flex-wrap: wrap; gap: 0.4rem 1.25rem; color: var(--muted-foreground); }
.legend > span { display: flex; align-items: center; gap: 0.4rem; }
.legend .call { flex: none; width: 1.6rem; }
