.warning-mark { pointer-events: none }
.warning-mark circle { fill: var(--alarm); stroke: #fff; stroke-width: 0.5 }
.warning-mark path { stroke-linecap: round }
.edge { stroke: var(--alarm); stroke-width: 1.4 }
.bang { stroke: #fff; stroke-width: 1 }

.weld { fill: color-mix(in oklab, var(--glaze) 85%, #000); stroke: color-mix(in oklab, var(--glaze) 85%, #000); stroke-linecap: round }
.bridge { stroke-width: 5 }
.drip { stroke-width: 1.8 }
.weld circle { stroke: none }
.weld .shine { fill: none; stroke: #fff; stroke-width: 0.8; opacity: 0.7 }
