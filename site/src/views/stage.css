.gel {
  --ink: #d9efe6;
  --lane: #8fd3c4;
  --chosen: #ffffff;
  --beyond: #00000059;
  position: relative;
  width: 100%;
  user-select: none;
}

.negative {
  --ink: #1c2a28;
  --lane: #23655a;
  --clear: #0b62c4;
  --uncertain: #b85c00;
  --reference: #8a2bbf;
  --failed: #c42b1c;
  --chosen: #000000;
  --beyond: #0000000f;
}

.gel :global(canvas), svg { display: block; width: 100%; }
svg { position: absolute; inset: 0; touch-action: none; }
text { fill: var(--ink); font-size: 14px; text-anchor: middle; pointer-events: none; }

.outline { fill: transparent; stroke: var(--lane); stroke-opacity: 0.28; }
.lane:hover .outline { stroke-opacity: 0.7; }
.lane.selected .outline { stroke: var(--chosen); stroke-opacity: 0.95; stroke-width: 1.5; }
.edge { stroke: transparent; stroke-width: 6; }
.lane-number { font-size: 16px; font-weight: 700; }
.concern { fill: var(--uncertain); font-size: 18px; font-weight: 800; }
.lane-name { opacity: 0.75; }
.lane.selected .lane-name { opacity: 1; }

.tool-lanes { cursor: crosshair; }
.tool-lanes .outline { cursor: grab; }
.tool-lanes .edge { cursor: ew-resize; }
.tool-bands .outline { cursor: crosshair; }
.tool-bands .mark { cursor: ns-resize; }

.mark { color: var(--clear); }
.mark.unsized { color: var(--unsized); }
.mark.uncertain { color: var(--uncertain); }
.mark path { fill: none; stroke: currentColor; stroke-width: 1.6; stroke-linejoin: round; }
.mark rect { fill: transparent; }
.mark.uncertain rect { stroke: currentColor; stroke-dasharray: 2 3; }
.mark.kin rect { stroke: currentColor; stroke-width: 1.5; fill: currentColor; fill-opacity: 0.15; }
.mark.selected rect { stroke: var(--chosen); stroke-width: 2.2; stroke-dasharray: none; }
.noted { fill: currentColor; }
.tool-lanes .mark { pointer-events: none; }

.lane.reference { --ink: var(--reference); --lane: var(--reference); --clear: var(--reference); }
.lane.failed { --ink: var(--failed); --lane: var(--failed); }
.lane.failed .outline { fill: var(--failed); fill-opacity: 0.12; stroke-dasharray: 6 5; }
.lane.failed .mark:not(.selected) { opacity: 0.35; }
.lane.failed .lane-name { text-decoration: line-through; }
