.contours { pointer-events: none; }
polyline { fill: none; stroke: var(--reference); stroke-opacity: 0.4; stroke-dasharray: 1 4; stroke-linecap: round; stroke-width: 1.4; }
text { fill: var(--reference); font-size: 14px; text-anchor: end; }

/* These shade the parts of the gel that are beyond the reference range. */
polygon { fill: var(--beyond); }
