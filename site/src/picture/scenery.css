.land { background: #44664f; }
.upper-slope { fill: #557a58; }
.lower-slope { fill: #6e9163; }
.meadow { fill: #93aa74; }
.floor { fill: #d6cdb8; stroke: #b5ae90; stroke-width: 3; }
.sand { fill: #e4dcc6; }
.turf { fill: #aebd85; }

.grit, .pebbles, .flowers, .crevasses { fill: none; stroke-linecap: round; }
.grit { stroke: #c4baa3; stroke-width: 2; }
.pebbles { stroke: #cbc2ad; stroke-width: 5; }
.flowers { stroke: #8f7cc4; stroke-width: 4; }
.flowers.pale { stroke: #fbf6e4; }

.spruce { fill: #28493d; }
.sunlit { fill: #39614b; }

.ice-cliff { fill: #8ecbdf; stroke: #6aabc4; stroke-width: 2; stroke-linejoin: round; }
.ice { fill: #d6eef5; }
.snow { fill: #f4fbfd; }
.crevasses { stroke: #a5d4e4; stroke-width: 2.5; stroke-linejoin: round; }

.flood {
  stroke: #eaf7f3;
  stroke-width: 5;
  opacity: 0;
  pointer-events: none;
  transition: opacity 0.7s;
}

.flood.risen { opacity: 1; }
.floodwater { fill: #3fa9c0d0; }
.waves { fill: none; stroke: #eaf7f3a0; stroke-width: 2; stroke-linecap: round; }
