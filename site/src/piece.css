.piece, .picked, .hinted { transition: transform 130ms ease-out }
.fray, .cuts, .outline { fill: none; pointer-events: none }

.fray { stroke-width: 0.2; stroke-dasharray: 0.045 0.055 0.05 0.075 0.04 0.0683; stroke-dashoffset: -0.03 }
.cuts { stroke: var(--mat); stroke-width: 0.11; stroke-linecap: square }
.outline { stroke: var(--gold); stroke-width: 0.045; stroke-linecap: square; opacity: 0 }
.chosen .outline { opacity: 1 }
