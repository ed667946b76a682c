.marks { pointer-events: none }
.seam-line, .stitch-edges, .stitches, .halo, .broken-checks, .broken-weave { fill: none; stroke-linejoin: round }

.hatch-ground { fill: #3b0d0a; opacity: 0.6 }
.hatch { stroke: var(--broken-checks); stroke-width: 0.03 }

/* A stitch is pale with a dark edge, so that one or the other shows on any yarn. */
.seam-line { stroke: #14100c; stroke-width: 0.06; stroke-linecap: square }
.stitch-edges { stroke: #14100c; stroke-width: 0.35; stroke-dasharray: 0.14 0.11; stroke-dashoffset: -0.055 }
.stitches { stroke: #fffbe8; stroke-width: 0.26; stroke-dasharray: 0.05 0.2; stroke-dashoffset: -0.1 }

.halo { stroke: #14100c; stroke-width: 0.16; stroke-linecap: round }
.broken-checks { stroke: var(--broken-checks); stroke-width: 0.075; stroke-linecap: round }
.broken-weave { stroke: var(--broken-weave); stroke-width: 0.1; stroke-linecap: round; stroke-dasharray: 0 0.166 }
