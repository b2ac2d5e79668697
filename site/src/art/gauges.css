g { pointer-events: none }
text { text-anchor: middle; dominant-baseline: central }

/* The badges of nested bowls are only a unit apart, which limits their size. */
.forecast > * { scale: min(var(--enlarge), 1.8) }
.forecast.is-spoiled > * { scale: min(var(--enlarge), 1.55) }
.heat-badge circle { fill: #17100e; stroke: var(--zone) }
.heat-badge path { fill: none; stroke: var(--zone); stroke-width: 0.9; stroke-linecap: round; stroke-linejoin: round }
.heat-badge.is-spoiled circle { fill: #fff }
.heat-badge[data-outcome="underdone"] path { stroke: #1668c4 }
.heat-badge[data-outcome="overfired"] path { fill: #d92d12; stroke: none }
.heat-badge[data-outcome="fused"] path { stroke: #17100e; stroke-width: 1.3 }

.crowding > * { scale: calc(1.1 * var(--enlarge) - 0.1) }
.crowding rect { fill: #1d2c40 }
.crowding text { fill: #cfe6fb; font-size: 4.6px; font-weight: 600 }

.pyrometer > * { scale: calc(0.7 + 0.3 * var(--enlarge)) }
.pyrometer rect { fill: #1a110d; stroke: #c9a35f; stroke-width: 0.9 }
.pyrometer text { fill: #e3c588; font: italic 7.5px var(--font-heading) }
.pyrometer .reading { fill: var(--zone); font: 700 8px var(--font-sans); font-variant-numeric: tabular-nums }
