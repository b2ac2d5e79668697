.stars { display: inline-flex; color: #75635a }
.stars span { display: flex }
.stars :global(svg) { width: 1em; height: 1em }
.is-earned { color: var(--warm) }
.is-earned :global(svg) { fill: currentColor }
