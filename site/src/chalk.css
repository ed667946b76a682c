.chalk { fill: none; stroke-linecap: round; pointer-events: none }
.shadow { stroke: #2b0f2a; stroke-width: 0.17; opacity: 0.7 }
.dashes { stroke: var(--hint); stroke-width: 0.08; stroke-dasharray: 0.16 0.1733; stroke-dashoffset: -0.087 }
.line { stroke: var(--hint); stroke-width: 0.07 }
.dots { fill: var(--hint); stroke: #2b0f2a; stroke-width: 0.045 }
