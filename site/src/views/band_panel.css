section { display: grid; gap: 0.55rem; padding-top: 0.7rem; border-top: 1px solid #1d2b2b; }
h3 { font-size: 1.15rem; }
.verdict { display: flex; align-items: center; }
.segmented { margin-inline-end: auto; }

.loupe { position: relative; overflow: hidden; border-radius: 6px; }
.loupe :global(canvas) { display: block; width: 100%; }

/* Two ticks point at the marked depth from either side of the lane. */
.loupe::after {
  content: "";
  position: absolute;
  inset: calc(50% - 1px) 29%;
  border-inline: 12px solid var(--uncertain);
}
