.shell { stroke: #24140d; stroke-width: 1.2 }
.lining { fill: #d8c3a0 }
.chamber { fill: #17100e }
.plinth { fill: #54463e }

.ruler rect { fill: #2a1c16; scale: calc(0.65 + 0.35 * var(--enlarge)) 1 }
.ruler path { stroke: #d8c3a0; stroke-width: 0.5 }
.ruler text { fill: #d8c3a0; font-size: calc(5px * var(--enlarge)); text-anchor: end; dominant-baseline: central }

.mouth { fill: #140a06; stroke: #d8c3a0; stroke-width: 1.5 }
.flames { transform: scale(max(var(--pilot, 0.6), 1.15 * var(--glow))) }
.flame { fill: #f2622b; animation: flicker 1.1s ease-in-out infinite alternate }
.core { fill: #ffd267; animation-duration: 0.7s }

@keyframes flicker {
  from { transform: scale(1, 0.88) skewX(-5deg) }
  to { transform: scale(0.95, 1.04) skewX(5deg) }
}

@media (prefers-reduced-motion: reduce) {
  .flame { animation: none }
}
