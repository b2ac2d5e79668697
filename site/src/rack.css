.rack { display: grid; gap: 6px; align-content: start }

.plank {
  display: grid;
  grid-template-columns: 5.4rem 1fr;
  align-items: end;
  /* The board runs behind the captions, so that the pots stand on it. */
  background: linear-gradient(#7a5234 2px, #4f3421 2px) bottom / 100% 20px no-repeat;
  border-radius: 0 0 4px 4px;
}

h3 { margin: 0; padding-left: 8px; font: 600 0.95rem / 1.6 var(--font-sans); color: var(--zone, var(--chalk)) }
h3 small { display: block; color: var(--chalk); font-size: 0.68rem; font-weight: 400; line-height: 19px; white-space: nowrap }

.lots { display: flex; align-items: end; gap: 2px; min-width: 0 }

.lot {
  display: grid;
  flex: 0 1 auto;
  grid-template-columns: minmax(0, 1fr);
  justify-items: center;
  align-content: end;
  gap: 0;
  min-width: 44px;
  min-height: 50px;
  padding: 6px 6px 0;
  border-radius: 8px 8px 0 0;
  cursor: grab;
  user-select: none;
  touch-action: none;
}

.lot svg { display: block; max-width: 100%; height: auto; overflow: visible; font-size: clamp(8px, min((100cqh - 180px) / var(--upward), (100cqw - 134px) / var(--across)), 17px) }
.lot:hover { background: #ffffff14 }
.lot[aria-pressed="true"] { background: #ffffff26; box-shadow: inset 0 0 0 2px var(--chalk) }
.lot[aria-disabled="true"] { background: none; cursor: default }
.caption { color: var(--chalk); font-size: 0.72rem; line-height: 20px; white-space: nowrap }

/* A term's lots have more words, and none gets narrower than those. */
.is-term, .is-term .lots { min-width: min-content }
.is-term .lot { grid-template-columns: minmax(min-content, 1fr); min-width: min-content; padding: 4px 4px 0 }
.is-term .lot svg { font-size: clamp(8px, min((100cqh - 230px) / var(--upward), (100cqw - 190px) / var(--across)), 17px) }

.is-passed-over { padding: 1px 3px; border-radius: 7px; background: #ff9aa9; color: #2b0d12 }

.label { margin-bottom: 2px; padding: 0 3px; border-radius: 4px; color: var(--chalk); font-size: 0.7rem; line-height: 14px; white-space: nowrap }
.promise { box-shadow: inset 0 0 0 1px var(--warm) }
.is-due { background: var(--warm); color: #1b1512; font-weight: 700 }
.is-past { box-shadow: none; color: #b9a898 }
.to-come { background: color-mix(in oklab, var(--glaze) 55%, #000) }

.stocked { transition: opacity 0.2s }
.is-gone { opacity: 0.2; filter: grayscale(1) }

.carried { position: fixed; z-index: 10; translate: -50% -70%; font-size: 20px; pointer-events: none }
.carried svg { display: block; overflow: visible; filter: drop-shadow(0 6px 6px #000a) }

@media (max-width: 899px) {
  .rack { display: flex; gap: 10px; width: max-content }
  .plank { grid-template-columns: auto; align-content: space-between }
  h3 { padding: 0 6px; font-size: 0.85rem; white-space: nowrap }
  h3 small { display: inline }
  /* On a strip, a finger that sets off sideways is swiping, if bench.css lets the rack go that way. */
  .lot { touch-action: pan-x }
  .lot svg { font-size: 10px }
  .is-term .lot svg { font-size: 8px }
}

/* The numbers on the posts are too small to read here. */
.lot :global(text), .carried :global(text) { display: none }
