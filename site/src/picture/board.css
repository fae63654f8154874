.board { position: relative; overflow: hidden; user-select: none; }
.board > :global(svg) { position: absolute; inset: 0; width: 100%; height: 100%; }

/* On a layer of its own, the water can move without the land being painted again. */
#map { will-change: transform; touch-action: none; }

.spot { outline: none; -webkit-tap-highlight-color: transparent; }
.spot.open { cursor: pointer; }
.target { fill: transparent; }
.ring { fill: #fff8ec70; stroke: var(--route); stroke-width: 2.5; animation: beckon 1.6s ease-in-out infinite; }
.spot:hover .ring { fill: #fff8ecd0; stroke-width: 4; }
.spot .ring.hinted { r: 32px; fill: #c9f7c0c0; stroke: var(--saved); stroke-width: 6; }

@keyframes beckon {
  50% { scale: 1.1; }
}

.spot:focus-visible .target { stroke: var(--ink); stroke-width: 3; }
