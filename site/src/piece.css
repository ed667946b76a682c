.fray { fill: none; stroke-width: 0.17; stroke-dasharray: 0.06 0.065; stroke-dashoffset: -0.03 }
.cuts { fill: none; stroke: var(--mat); stroke-width: 0.09; stroke-linecap: square }
