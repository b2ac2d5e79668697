#kiln { display: block; width: 100%; height: 100%; touch-action: none; user-select: none }

.piece, .post { cursor: grab; outline: none }
.piece:focus-visible { filter: drop-shadow(0 0 0.6px #fff) drop-shadow(0 0 2px #fff) }
.is-holding, .is-holding .piece, .is-holding .post { cursor: grabbing }
.is-lifted { opacity: 0.25 }
.misfit { opacity: 0.6; pointer-events: none }

.frame { fill: none; stroke: #fff; stroke-width: 0.7; stroke-dasharray: 2 1.4; pointer-events: none }
.refused { fill: #ff4f6e40; stroke: var(--alarm) }
