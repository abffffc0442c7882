@import "stet/look";

@palette { color: #1c7a55 }

:root {
  --font-size: 14px;
  --font-heading: "Iowan Old Style", "Palatino Linotype", Palatino, Georgia, serif;
}

h1, h2, h3, p { margin: 0; }
html, body { background: light-dark(#f6f4ec, #0d1210); }

/* The page is no wider than lets the whole gel fit in the window's height. */
.page { max-width: clamp(80rem, 162vh, 96rem); margin: 0 auto; padding: 0 1.25rem 3rem; }
main { display: grid; grid-template-columns: minmax(0, 1fr); gap: 0.75rem; }

/* The bench is a darkroom in either color scheme. */
.bench {
  --clear: #7cc4ff;
  --uncertain: #ffb84d;
  --reference: #e3a8ff;
  --unsized: #8e9b99;
  --failed: #ff8478;
  display: grid;
  grid-template-columns: minmax(0, 1fr) 20rem;
  overflow: hidden;
  border: 1px solid #1d2b2b;
  border-radius: 12px;
  background: #0a1416;
  color: var(--foreground);
}

/* The zoom buttons go beside the hint, where they hide no bands. */
.lightbox .zoomable { overflow: visible; }
.lightbox .zoomable-buttons { inset: calc(100% + 0.3rem) 0.5rem auto auto; }

.hint { display: flex; align-items: center; min-height: 2.9rem; padding: 0.3rem 8.5rem 0.3rem 0.75rem; color: var(--muted-foreground); font-size: 0.8rem; }

@media (max-width: 60rem) {
  .page { padding-inline: 0.5rem; }
  .bench { grid-template-columns: minmax(0, 1fr); }
}
