.studio {
  display: grid;
  grid-template: auto minmax(0, 1fr) / minmax(0, 1fr);
  gap: 10px;
  height: 100dvh;
  min-height: 600px;
  max-width: 1500px;
  margin: 0 auto;
  padding: 12px 24px 16px;
  background: none;
}

header { display: flex; flex-wrap: wrap; align-items: center; gap: 8px 20px }
.toolbar { display: flex; gap: 2px; margin-left: auto }
h1 { margin: 0; font-size: 1.6rem; color: var(--chalk) }

main {
  display: grid;
  grid-template:
    "stage brief" auto
    "stage bench" minmax(0, 1fr)
    "readout controls" 112px
    / minmax(0, 1fr) 27rem;
  gap: 10px 32px;
  padding: 0;
}

.briefing { grid-area: brief }
.stage { position: relative; grid-area: stage; min-height: 0; container: stage / inline-size }
.waiting { grid-area: bench; min-height: 0 }
.readout { grid-area: readout; container: readout / inline-size }
.controls { grid-area: controls; display: grid; align-content: end; gap: 8px }
.results { grid-area: brief / brief / bench / bench; overflow: auto; scrollbar-width: thin; contain: size }

/* As the picture shrinks, its words and marks are drawn larger in it, so that they can still be read.
   A fired kiln's results and packs are the exception: see Lettering in art/sizes.stet. */
@container stage (max-width: 640px) {
  .stage > :global(#kiln) { --enlarge: max(1, var(--wide) / 215) }
}

@container stage (max-width: 480px) {
  .stage > :global(#kiln) { --enlarge: max(1.4, var(--wide) / 160) }
}

@media (min-width: 900px) {
  /* A term's rack has more lots, and says more about each. */
  main.is-term { grid-template-columns: minmax(0, 1fr) clamp(27rem, 40vw, 34rem) }

  /* The inspector grows upward, into room that's left for it and then over the kiln's hearth. The
     narrower it is, the more room its lines take. */
  main { --inspector-room: max(0px, (1280px - 100vw) / 5) }
  .stage { margin-bottom: var(--inspector-room) }
  .readout { display: flex; flex-direction: column; margin-top: calc(-40px - var(--inspector-room)); pointer-events: none }

  /* A term that's over has no controls, so its summary takes their room. */
  .results:has(:global(.tally)) { grid-row-end: controls; z-index: 1 }
}

/* The page is taller than this window, so the inspector starts inside it, and grows downward. */
@media (min-width: 900px) and (max-height: 599px) {
  main { --inspector-room: clamp(0px, 530px - 100svh, 100px) }
  .readout { margin-top: calc(-1 * var(--inspector-room)) }
}

/* On a phone, the rack is a strip right under the kiln, so that a pot hasn't far to be dragged. */
@media (max-width: 899px) {
  .studio { gap: 6px; height: auto; min-height: 0; max-width: 44rem; padding: 8px 12px 20px }
  header { gap: 6px 0 }
  header > :global(nav) { order: 1; width: 100% }
  h1 { font-size: 1.2rem }

  main { grid-template: "brief" "stage" "bench" "readout" "controls" / minmax(0, 1fr); gap: 6px }
  .controls { gap: 6px }

  /* A small kiln doesn't fill the width, which leaves room for the button that fires it. */
  .stage > :global(#kiln) { height: auto; max-height: min(52svh, var(--tall) * max(1.6px, 0.2svh)) }
  .results { grid-area: results; overflow: visible; contain: none }
  main:has(.results) { grid-template: "stage" "controls" "results" "readout" / minmax(0, 1fr) }
  :global(main:has(.is-inspected)) .readout { position: sticky; bottom: 8px }
}
