@import "stet/look";

@palette { color: #136a7d; gray: warm }

:root {
  --font-heading: "Iowan Old Style", "Palatino Linotype", Palatino, Georgia, "Liberation Serif", serif;
  --ink: #1d3239;
  --paper: #faf6ec;
  --route: #d9480f;
  --pencil: #3a46a0;
  --saved: #1d7a3e;
  --drowned: #14608f;
}

.game {
  display: grid;
  grid-template: auto minmax(10rem, 1fr) auto / minmax(0, 1fr);
  height: 100dvh;
  background: var(--paper);
  color: var(--ink);
}

dialog { background: var(--paper); color: var(--ink); }
dialog :is(h2, h3) { font-family: var(--font-heading); }
dialog.roomy h2 { font-size: 1.5rem; }
dialog.roomy h3 { font-size: 1.15rem; }
dialog.roomy { width: 42rem; }
.toasts { --toasts-inset: auto 1rem 9rem auto; }

svg text { text-anchor: middle; dominant-baseline: central; }

@media (prefers-reduced-motion: reduce) {
  * { animation: none !important; transition: none !important; }
}
