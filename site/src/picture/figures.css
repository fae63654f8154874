path { stroke-linecap: round; stroke-linejoin: round; }

.rock, .pool, .top { transition: scale 0.45s, opacity 0.45s, fill 0.45s; }
.flank { fill: #55606a; stroke: #3f4a54; stroke-width: 1.5; }
.top { fill: #eeeeea; stroke: #55606a; stroke-width: 1.5; }
.sinking .top { fill: #ffd98c; }
.sunk .top { fill: #55606a; }
.sunk .rock { scale: 0.72; }
.pool { opacity: 0; scale: 0.4; }
.sunk .pool { opacity: 1; scale: 1; }
.pool circle { fill: #2b93b4b8; }
.pool path { fill: none; stroke: #e9fbff; stroke-width: 1.8; }
.countdown { fill: var(--ink); font-family: var(--font-sans); font-weight: 700; }

.door, .wheel { transition: rotate 0.45s cubic-bezier(0.3, 1.4, 0.6, 1); }
.arms { fill: none; stroke: #55351f; stroke-width: 3; }
.door rect { fill: #b8322a; stroke: #55201a; stroke-width: 1.5; }
.stripes { stroke: #fff4e6; stroke-width: 5; stroke-linecap: butt; }
.deck { fill: #c08d55; stroke: #55351f; stroke-width: 1.5; }
.planks { stroke: #7d5530; stroke-width: 1.2; }
.wheel circle { fill: #55351f; stroke: #e6c08a; stroke-width: 2.5; }
.wheel path { fill: none; stroke: #a9f0f5; stroke-width: 3.2; }

.footprint { fill: #f3edda; stroke: #7f9160; stroke-width: 2; }
.shadow { fill: #1d323938; }

.pole { stroke: #3a2c26; stroke-width: 3; }
.pennant { fill: #e0257b; stroke: #fff; stroke-width: 1.8; }
.taken { opacity: 0; scale: 1.6; translate: 0 -34px; pointer-events: none; transition: all 0.7s ease-out; }

.knoll { fill: #7fa06a; }
.knoll-side { fill: #857a66; }
.canvas, .canvas-side { stroke: #70480f; stroke-width: 1.5; }
.canvas { fill: #ffcb45; }
.canvas-side { fill: #e8a223; }
.doorway { fill: #55351f; }

.legs { fill: none; stroke: #283b4a; stroke-width: 5; }
.staff { stroke: #fff; stroke-width: 3; }
.staff-bands { stroke: #b8322a; stroke-width: 3; stroke-dasharray: 7; stroke-linecap: butt; }
.pack { fill: #39614b; }
.jacket { fill: #f0621d; stroke: #7a2a08; stroke-width: 1.2; }
.plait { fill: none; stroke: #55351f; stroke-width: 4; }
.face { fill: #ecb98f; }
.hat { fill: #283b4a; }

.cross-edge { stroke: #fff; stroke-width: 10; }
.cross { stroke: #b8322a; stroke-width: 6; }

.gain rect { fill: var(--saved); stroke: #fff; stroke-width: 2; }
.gain.loss rect { fill: #b8322a; }
.gain text { fill: #fff; font: 700 15px var(--font-sans); }
