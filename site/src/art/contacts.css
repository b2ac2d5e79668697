.warning-mark { pointer-events: none }
.warning-mark circle { fill: var(--alarm); stroke: #fff; stroke-width: 0.5 }
.warning-mark path { stroke-linecap: round }
.warning-mark circle, .bang { transform-box: fill-box; transform-origin: center; scale: min(var(--enlarge), 1.55) }
.edge { stroke: var(--alarm); stroke-width: 1.4 }
.bang { stroke: #fff; stroke-width: 1 }

.bridge { stroke: color-mix(in oklab, var(--glaze) 80%, #000); stroke-width: 5; stroke-linecap: round }
.weld { fill: var(--glaze); stroke: #1a0f0a; stroke-width: 0.4; pointer-events: none }
.shine { fill: none; stroke: #fff; stroke-width: 0.9; stroke-linecap: round; opacity: 0.8 }
