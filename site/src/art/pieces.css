.paints { position: absolute; width: 0; height: 0 }

/* The kiln raises --glow while it's firing, and everything in it takes on the fire's color. */
.pot, .board, .block { --ember: #ffd27a calc(var(--glow) * 90%) }

.pot { --lit: color-mix(in oklab, var(--coat), var(--ember)); --coat: var(--glaze); --clay: #c98c58 }
.pot.is-raw { --coat: color-mix(in oklab, var(--glaze) 62%, #f1e6da); --clay: #cdbfae }
.pot.is-raw[data-glaze="none"] { --coat: #cdbfae }
.pot[data-outcome="underdone"] { --coat: color-mix(in oklab, var(--glaze) 35%, #99908a) }
.pot[data-outcome="overfired"] { --coat: color-mix(in oklab, var(--glaze) 55%, #2b1d10) }

.body { fill: var(--lit); stroke: #1a0f0a; stroke-opacity: 0.6; stroke-width: 0.5; stroke-linejoin: round }
.handle { fill: none; stroke: color-mix(in oklab, var(--lit) 86%, #000); stroke-width: 3.2 }
.foot { fill: color-mix(in oklab, var(--clay), var(--ember)) }
.runs { fill: var(--lit) }

.surface { fill: url(#melt) }
.is-raw .surface { fill: none }
[data-glaze="none"] .surface { fill: url(#rings) }
[data-outcome="underdone"] .surface { fill: url(#crust) }
[data-outcome="overfired"] .surface { fill: url(#blisters) }

.glint { fill: none; stroke: #fff; stroke-width: 1.7; stroke-linecap: round; opacity: 0 }
[data-outcome="glossy"] .glint,
[data-outcome="fused"]:not([data-glaze="none"]) .glint { opacity: 0.8 }

.board { fill: color-mix(in oklab, #b39d7c, var(--ember)); stroke: #1a0f0a; stroke-opacity: 0.6; stroke-width: 0.5 }
.wash { fill: #efe5d2 }
.block { fill: color-mix(in oklab, #a8957a, var(--ember)); stroke: #1a0f0a; stroke-opacity: 0.7; stroke-width: 0.5 }
.stamp { fill: #4a3a29; font-size: calc(5px * min(var(--enlarge), 1.7)); font-weight: 700; text-anchor: middle; dominant-baseline: central }
