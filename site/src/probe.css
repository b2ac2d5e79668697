.probe { outline: none; pointer-events: none }
.probe:focus { filter: drop-shadow(0 0 0.6px #fff) drop-shadow(0 0 2px #fff) }

.probed { fill: none; stroke-width: 0.9 }
.probe:focus .probed { stroke: #fff }
