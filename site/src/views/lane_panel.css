header { display: flex; align-items: center; margin: -0.25rem -0.4rem -0.25rem 0; }
h2 { flex: 1; font-size: 1.15rem; }
.fields { display: grid; grid-template-columns: 2fr 3fr; gap: 0.5rem; }
.fields input, .fields select { width: 100%; min-width: 0; }

.trace { flex: none; width: 100%; border-radius: 6px; background: #071012; }
polygon { fill: #34a87055; stroke: #96eca0; stroke-width: 2; }
line { stroke: var(--clear); stroke-width: 2; stroke-opacity: 0.5; }
line.uncertain { stroke: var(--uncertain); stroke-opacity: 0.9; stroke-dasharray: 6 5; }
line.selected { stroke: white; stroke-opacity: 1; stroke-width: 3.5; }

.bands { display: flex; flex-wrap: wrap; gap: 0.25rem; }
.band { gap: 0; padding-inline: 0.45rem; color: var(--clear); font-variant-numeric: tabular-nums; }
.band.uncertain { color: var(--uncertain); }
.band[aria-pressed="true"] { box-shadow: inset 0 0 0 1.5px white; }
