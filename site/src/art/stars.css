.stars { display: inline-flex; color: #ffffff52 }
.stars span { display: flex }
.stars :global(svg) { width: 1em; height: 1em }
.is-earned { color: var(--warm) }
.is-earned :global(svg) { fill: currentColor }
