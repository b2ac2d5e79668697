.surround { position: relative; height: 100% }

/* The padding keeps a lot that Tab reaches clear of the edges. */
.bench { height: 100%; container-type: size; overflow: auto; scrollbar-width: thin; scroll-padding: 40px }

/* A finger swipes sideways only toward a sign, since a swipe that scrolled nothing would take the
   browser back a page. Not every browser knows pan-left and pan-right. */
.bench, button { touch-action: pan-y pinch-zoom }
.bench:has(~ .left, ~ .right) { touch-action: pan-x pan-y pinch-zoom }
.bench:has(~ .left):not(:has(~ .right)) { touch-action: pan-left pan-y pinch-zoom }
.bench:has(~ .right):not(:has(~ .left)) { touch-action: pan-right pan-y pinch-zoom }

/* The rack fades out toward the edge, and can still be swiped and picked from through the fade. */
.more { position: absolute; inset: 0; pointer-events: none; --fade: transparent, #1b1512cc }
.up { bottom: auto; height: 28px; background: linear-gradient(to top, var(--fade)) }
.down { top: auto; height: 28px; background: linear-gradient(to bottom, var(--fade)) }
.left { right: auto; width: 28px; background: linear-gradient(to left, var(--fade)) }
.right { left: auto; width: 28px; background: linear-gradient(to right, var(--fade)) }

button { position: absolute; gap: 3px; min-height: 32px; padding: 0 8px; border-radius: 16px; background: var(--chalk); color: #1b1512; font-weight: 600; pointer-events: auto }
button:hover { background: #fff }

/* The buttons keep off the headings and the pots, past the ends of the rows. */
.up button { top: 0; right: 14px }
.down button { bottom: 0; right: 14px }
.left button { top: -11px; left: 16rem; flex-direction: row-reverse }
.right button { top: -11px; right: 0 }

.is-below-window .down { position: fixed; z-index: 1 }
.is-below-window .down button { bottom: 6px; right: 96px }

@media (max-width: 899px) {
  .bench { container-type: normal }

  /* A strip's headings run along its top. Under them, the buttons are narrow, to keep off the pots. */
  .left, .right { top: 26px }
  .left button, .right button { top: 0; flex-direction: column; gap: 0; width: 36px; height: 48px; padding: 0; font-size: 0.72rem }
  .left button { left: -12px; border-radius: 0 12px 12px 0 }
  .right button { right: -12px; border-radius: 12px 0 0 12px }

  /* This one is at the foot of the window, or else just above the headings if they're in sight. */
  .is-below-window .down { position: absolute; bottom: 100%; display: flex; align-items: end; justify-content: end; height: 100vh; background: none }
  .is-below-window .down button { position: sticky; right: auto }
}
