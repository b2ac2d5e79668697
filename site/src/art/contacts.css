.warning-mark { pointer-events: none }
.warning-mark circle { fill: var(--alarm); stroke: #fff; stroke-width: 0.5 }
.warning-mark path { stroke-linecap: round }
.edge { stroke: var(--alarm); stroke-width: 1.4 }
.bang { stroke: #fff; stroke-width: 1 }
