.looms { position: absolute; width: 0; height: 0 }

.weft { shape-rendering: crispEdges }

/* The weft lies in shadow, which shows the ribs even where both yarns are the same color. */
.weft-shade { fill: #1a1008; opacity: 0.24 }
.weft-gaps { stroke: #1a1008; stroke-width: 0.14; opacity: 0.25 }
.warp { stroke-width: 0.92; stroke-linecap: round; stroke-dasharray: 1.2 2.8 }
