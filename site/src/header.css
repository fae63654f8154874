header {
  position: relative;
  display: grid;
  grid-template-columns: 1fr auto 1fr;
  align-items: center;
  column-gap: 1rem;
  padding: 0.5rem 1.25rem;
  background: var(--ink);
  color: var(--paper);
}

h1, p, nav { display: flex; align-items: center; gap: 0.5rem; margin: 0; white-space: nowrap; }
h1 { font-size: 1.35rem; letter-spacing: 0; }
h1 :global(svg) { color: #a9f0f5; }
p { font: italic 1.1rem var(--font-heading); white-space: normal; }

/* It lies where the game's name was, so that it takes no room from a map that's already small. */
#advice {
  position: absolute;
  inset: 0;
  grid-area: 1 / 1 / 2 / 2;
  display: flex;
  color: #ffcb45;
  font: clamp(0.65rem, 2.8vw, 0.9rem) / 1 var(--font-sans);
}

.covered { opacity: 0; }
.word { white-space: nowrap; }
nav { justify-content: end; gap: 0.1rem; }
button { color: inherit; }
button:hover { background: #ffffff20; }
button:focus-visible { outline-color: #a9f0f5; }

@media (max-width: 760px) {
  header { grid-template-columns: minmax(0, 1fr) auto; column-gap: 0; padding: 0.3rem 0.4rem 0.3rem 0.75rem; }
  h1 { font-size: 1.05rem; }
  h1 :global(svg) { display: none; }
  /* The stars always have their room, so that earning them can't wrap the title and move the map. */
  p { display: grid; grid-template-columns: auto 3.2em; justify-content: start; font-size: 0.85rem; }
  nav { grid-area: 1 / 2 / 3; }
  button { padding-inline: 0.5rem; }
}

@media (max-height: 500px) {
  header { padding-block: 0; }
}
