.cone { fill: color-mix(in oklab, var(--zone) 65%, #fff); stroke: #1a0f0a; stroke-width: 0.2; stroke-linejoin: round }
.pat { fill: #a8957a }
.niche { pointer-events: none }
.recess { fill: #0e0806; stroke: #d8c3a0 }

/* They're smaller here than in the report, so they're drawn fatter. */
.niche .cone { stroke: color-mix(in oklab, var(--zone) 65%, #fff); stroke-width: 0.5 }
