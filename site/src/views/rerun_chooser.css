/* The plants go down each column, as on the loading sheet. */
.plants { display: grid; grid-auto-flow: column; grid-template: repeat(8, auto) / 1fr 1fr; gap: 0.45rem 0.75rem; }
.muted { font-weight: 400; }
