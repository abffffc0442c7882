.toolbar { display: flex; flex-wrap: wrap; align-items: center; gap: 0.25rem 0.75rem; padding: 0.5rem; }
.history { display: flex; }
.exposure { display: flex; align-items: center; gap: 0.4rem; color: var(--muted-foreground); }
.exposure input { width: 6rem; }
.straighten { margin-inline-start: auto; }
