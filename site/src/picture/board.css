.board {
  position: relative;
  overflow: hidden;
  -webkit-user-select: none;
  user-select: none;
  -webkit-touch-callout: none;
}

.board > :global(svg) { position: absolute; inset: 0; width: 100%; height: 100%; }

/* On a layer of its own, the water can move without the land being painted again. */
#map { will-change: transform; touch-action: none; }

.spot { outline: none; -webkit-tap-highlight-color: transparent; }
.spot.open { cursor: pointer; }
.target { fill: transparent; }
.ring { fill: #fff8ec70; stroke: var(--route); stroke-width: 2.5; animation: beckon 1.6s ease-in-out infinite; }
.spot:hover .ring { fill: #fff8ecd0; stroke-width: 4; }
.spot .ring.hinted { r: 32px; fill: #c9f7c0c0; stroke: var(--saved); stroke-width: 6; }

@keyframes beckon {
  50% { scale: 1.1; }
}

.spot:focus-visible .target { stroke: var(--ink); stroke-width: 3; }

.refused { fill: none; stroke: #b8322a; stroke-width: 3; stroke-dasharray: 6 5; animation: splash 0.4s ease-out; }

@keyframes splash {
  from { scale: 0.4; }
  60% { scale: 1.3; }
}

.caption {
  position: absolute;
  bottom: 0.5rem;
  left: 0.5rem;
  max-width: 15rem;
  margin: 0;
  padding: 0.35rem 0.65rem;
  border-radius: 8px;
  background: #1d3239e6;
  color: var(--paper);
  font-size: 0.85rem;
  line-height: 1.3;
  pointer-events: none;
}

/* A finger's caption stays, so it keeps to the glacier's end, where there are no stones to hide. */
.caption.held { max-width: min(15rem, 25vw); }

@media (orientation: portrait) {
  .caption.held { inset: 0 0 auto; max-width: none; padding-block: 0.15rem; border-radius: 0; }
}

/* A tap leaves the focus on a spot, and the caption would then stay over a small screen's map. */
@media (hover: none) {
  .caption:not(.held) { display: none; }
}
