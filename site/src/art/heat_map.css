rect { shape-rendering: crispEdges }
rect[data-zone="cold"] { fill: #1f1c24 }
rect[data-zone="cool"] { fill: #1a3149 }
rect[data-zone="warm"] { fill: #51401a }
rect[data-zone="hot"] { fill: #64241a }

text {
  fill: var(--zone);
  font-size: calc(5px * min(var(--enlarge), 1.6));
  font-weight: 700;
  letter-spacing: 0.12em;
  text-anchor: middle;
  text-transform: uppercase;
  dominant-baseline: central;
  opacity: 0.85;
}
