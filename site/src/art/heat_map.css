rect { shape-rendering: crispEdges }
[data-zone="cold"] { fill: #1f1c24 }
[data-zone="cool"] { fill: #1a3149 }
[data-zone="warm"] { fill: #51401a }
[data-zone="hot"] { fill: #64241a }
