.board { position: relative; overflow: hidden; user-select: none; }
.board > :global(svg) { position: absolute; inset: 0; width: 100%; height: 100%; }

/* On a layer of its own, the water can move without the land being painted again. */
#map { will-change: transform; }
