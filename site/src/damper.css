/* This lies over the kiln's picture, where --point is the size of one of that picture's points. */
.over-kiln { position: absolute; inset: 0; container-type: size; pointer-events: none }

/* It stands just above the chamber and right of the plate, so it never hides a square or a reading. */
.damper {
  --point: min(100cqw / var(--wide), 100cqh / var(--tall));
  position: absolute;
  left: calc(50% + 43 * var(--point));
  bottom: calc(50% + (var(--tall) / 2 - 30) * var(--point));
  display: flex;
  align-items: center;
  gap: 0.45em;
  height: clamp(34px, 28 * var(--point), 48px);
  min-height: 0;
  padding: 0 0.6em;
  border: 0.12em solid #c9a35f;
  border-radius: 0.5em;
  background: #1a110d;
  color: #e3c588;
  font-size: clamp(11.5px, 6 * var(--point), 17px);
  line-height: 1.1;
  text-align: left;
  pointer-events: auto;
  touch-action: none;
}

.damper:enabled:hover { border-color: var(--chalk) }
.damper:disabled { border-color: var(--edge); opacity: 1 }
.damper.is-closed { background: #e3c588; color: #1a110d }
b { display: block; font-size: 1.1em }

svg { width: 1.3em; fill: currentColor; stroke: currentColor; stroke-linecap: round }
.flue { stroke-width: 1.4 }
.flap { stroke-width: 2.4; rotate: -75deg; transition: rotate 0.25s }
.is-closed .flap { rotate: 0deg }

/* On a phone held sideways, the picture is too small to hold it, and there's room alongside. */
@media (max-width: 899px) and (max-height: 450px) and (orientation: landscape) {
  .damper { top: 0; left: calc(50% + var(--wide) / 2 * var(--point)); height: 44px }
}
