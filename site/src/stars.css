.stars { display: inline-flex; gap: 0.1em; color: #b9b29f; }
.stars :global(svg) { display: block; width: 1em; height: 1em; stroke-width: 1.5; }
.earned { color: #b97a0c; }
.earned :global(svg) { fill: #ffcb45; }
