footer {
  display: grid;
  grid-template-columns: auto 1fr auto;
  align-items: center;
  gap: 0.25rem 1.5rem;
  padding: 0.6rem 1.25rem;
  overflow: clip;
}

.tally { display: flex; gap: 1.25rem; margin: 0; }
.tally dt { font-size: 0.7rem; letter-spacing: 0.08em; text-transform: uppercase; color: #5c6a6c; }
.tally dd { margin: 0; font: 700 1.6rem/1.1 var(--font-heading); font-variant-numeric: lining-nums; }

.news { display: flex; align-items: center; gap: 0.6rem; }
.news button { flex: none; }

/* Its height is fixed, so that a longer message doesn't move the map under a finger. */
p {
  height: 2.8rem;
  margin: 0;
  align-content: center;
  font: clamp(0.85rem, 1.5vw, 1.12rem) / 1.12 var(--font-heading);
}

.trouble { color: #a3271f; }
#tip { color: #136a7d; }
.buttons { display: flex; gap: 0.5rem; }

@media (max-width: 760px) {
  footer { grid-template-columns: auto 1fr; gap: 0.25rem 0.5rem; padding: 0.4rem 0.75rem; }
  .tally { gap: 0.6rem; }
  .tally dt { font-size: 0.62rem; letter-spacing: 0.02em; }
  .tally dd { font-size: 1.3rem; }
  .buttons { justify-content: end; gap: 0.3rem; }
  button { padding-inline: 0.55rem; }
  .buttons :global(svg) { display: none; }
  .news { grid-area: 1 / 1 / 2 / -1; justify-content: space-between; }
  p { height: 3.2rem; font-size: 0.95rem; }
}

@media (max-height: 500px) {
  footer { row-gap: 0; padding-block: 0.1rem; }
}
