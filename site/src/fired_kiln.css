/* Registering --glow in style.css lets it ease from one value to the next. */
#kiln {
  --pilot: 0;
  display: block;
  width: 100%;
  height: 100%;
  user-select: none;
  animation: cool 1.6s ease-out;
  filter: drop-shadow(0 0 40px rgb(255 120 30 / calc(var(--glow) * 0.45)));
}

#kiln.is-heating { --pilot: 0.6; animation: heat 4s ease-in-out forwards }

@keyframes heat { to { --glow: 0.92 } }
@keyframes cool { from { --glow: 0.92 } }

.blaze { fill: url(#blaze); opacity: calc(0.16 + var(--glow) * 0.9) }
.fired { cursor: pointer }
.is-inspected { filter: drop-shadow(0 0 0.6px #fff) drop-shadow(0 0 2px #fff) }

@media (prefers-reduced-motion: reduce) {
  #kiln { animation: none }
}

.tag { pointer-events: none }
.tag rect { fill: #2b0d12; stroke: var(--alarm) }
.tag text { fill: #ffd6dc; font-size: 3.9px; font-weight: 600; text-anchor: middle; dominant-baseline: central }

/* Pointing at the report's cones, or tabbing to them, picks them out in the kiln. */
.load, .result { transition: opacity 0.4s }
:global(main:has(.packs:hover, .packs:focus-visible)) :is(.load, .result) { opacity: 0.15 }
