/* Registering --glow in style.css lets it ease from one value to the next. */
#kiln {
  display: block;
  width: 100%;
  height: 100%;
  user-select: none;
  animation: cool 1.6s ease-out;
  filter: drop-shadow(0 0 40px rgb(255 120 30 / calc(var(--glow) * 0.45)));
}

#kiln.is-heating { animation: heat 4s ease-in-out forwards }

@keyframes heat { to { --glow: 0.92 } }
@keyframes cool { from { --glow: 0.92 } }

.blaze { fill: url(#blaze); opacity: calc(0.16 + var(--glow) * 0.9) }
.fired { cursor: pointer }
.is-inspected { filter: drop-shadow(0 0 0.6px #fff) drop-shadow(0 0 2px #fff) }

@media (prefers-reduced-motion: reduce) {
  #kiln { animation: none }
}
