.cone { fill: color-mix(in oklab, var(--zone) 65%, #fff); stroke: #1a0f0a; stroke-width: 0.2; stroke-linejoin: round }
.pat { fill: #a8957a }
.recess { fill: #0e0806; opacity: 0.6 }
