.timeline { display: flex; grid-column: 1 / -1; align-items: center; padding-top: 13px; }
button { margin-inline-end: 1.25rem; border-radius: 50%; }

.track { position: relative; flex: 1; height: 44px; }
.track > * { position: absolute; }
.track svg { top: 0; width: 100%; height: 34px; fill: #b4e1e1; border-bottom: 4px solid #55bac7; box-sizing: border-box; }
.traced { top: 29px; height: 6px; background: var(--route); }

/* Minutes are only a few pixels apart on a phone, so par, the gates and the flags each have a row. */
.par { top: -13px; translate: -50%; font-size: 0.72rem; line-height: 12px; white-space: nowrap; }
.par::after { content: ""; position: absolute; top: 100%; left: 50%; height: 31px; border-left: 1.5px dashed var(--ink); }
.flipped { top: 0; width: 8px; height: 8px; translate: -50%; border: 2px solid #55351f; border-radius: 50%; }
.found { top: 9px; width: 11px; height: 20px; background: #e0257b; clip-path: polygon(0 0, 100% 24%, 18% 48%, 18% 100%, 0 100%); }

/* The thumb's middle stops half its width short of each end, so the slider overhangs by that. */
input {
  --thumb: 22px;
  top: 10px;
  left: calc(var(--thumb) / -2);
  width: calc(100% + var(--thumb));
  max-width: none;
  height: 44px;
  margin: 0;
  appearance: none;
  background: none;
  cursor: ew-resize;
}

input::-webkit-slider-runnable-track { height: var(--thumb); background: none; }
input::-moz-range-track { background: none; }

input::-webkit-slider-thumb {
  width: var(--thumb);
  height: var(--thumb);
  margin: 0;
  appearance: none;
  border: 5px solid var(--ink);
  border-radius: 50%;
  background: var(--paper);
}

input::-moz-range-thumb {
  box-sizing: border-box;
  width: var(--thumb);
  height: var(--thumb);
  border: 5px solid var(--ink);
  border-radius: 50%;
  background: var(--paper);
}

.deadline {
  align-self: start;
  height: 34px;
  margin: 0;
  padding: 0 0.6rem 0 0.9rem;
  border-radius: 0 6px 6px 0;
  background: var(--drowned);
  color: #fff;
  font-size: 0.8rem;
  line-height: 34px;
}
