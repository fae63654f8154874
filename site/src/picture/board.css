.board { position: relative; overflow: hidden; user-select: none; }
.board > :global(svg) { position: absolute; inset: 0; width: 100%; height: 100%; }
.board :global(text) { text-anchor: middle; dominant-baseline: central; }

/* On a layer of its own, the water can move without the land being painted again. */
#map { will-change: transform; }
