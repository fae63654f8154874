path {
  fill: none;
  stroke-linecap: round;
  stroke-linejoin: round;
  transition: stroke-width 0.45s ease-out;
}

.beds { stroke: #b9ae97; stroke-width: 24; }
.foam { stroke: #eaf7f3; }
.water { stroke: #72cbd0; }
.deeps { stroke: #55bac7; }

.ripples {
  stroke: #ffffff90;
  stroke-dasharray: 12 31 3 44;
  animation: run 2.4s linear infinite;
}

@keyframes run {
  to { stroke-dashoffset: -90; }
}

.units {
  fill: #0a4556;
  stroke: #62c2cb;
  stroke-width: 4;
  stroke-linejoin: round;
  paint-order: stroke;
  font: italic 600 13px var(--font-heading);
  pointer-events: none;
}

@media (max-width: 760px), (max-height: 500px) {
  .units { font: italic 700 1em var(--font-sans); stroke: #c8f1f1; }
}
