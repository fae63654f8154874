.result { display: grid; justify-items: center; gap: 0.6rem; text-align: center; }
.result > * { margin: 0; }
.result > .row { justify-content: center; margin-top: 0.8rem; }
.result > .close { justify-self: end; margin: -0.75rem -0.75rem -0.5rem 0; }
h2 { font-size: 1.9rem; }
.award { font-size: 3.2rem; line-height: 1; animation: arrive 0.5s cubic-bezier(0.3, 1.6, 0.6, 1); }

@keyframes arrive {
  from { scale: 0.3; opacity: 0; }
}
