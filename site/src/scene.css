.grid { fill: none; stroke: var(--chalk); stroke-width: 0.02; opacity: 0.09 }
.ghost { fill: none; stroke: var(--chalk); stroke-width: 0.03; opacity: 0.2 }

.frame { fill: white; opacity: 0.06 }

/* What the bare squares need is faint, and in separate tiles, so that it isn't taken for cloth. */
.needed { opacity: 0.3 }
.gaps { fill: none; stroke: var(--mat); stroke-width: 0.1 }

/* The frame's line is drawn over the cloth, so that it shows what hangs off. */
.frame-line { fill: none; stroke-dasharray: 0.34 0.16; stroke-dashoffset: 0.17; stroke-linecap: round; pointer-events: none }
.frame-line .shadow { stroke: var(--mat); stroke-width: 0.11; opacity: 0.55 }
.frame-line .dashes { stroke: var(--chalk); stroke-width: 0.05 }

.trace, .trace-shadow { fill: none; stroke-linecap: round; pointer-events: none }
.trace-shadow { stroke: var(--mat); stroke-width: 0.2 }
.trace { stroke: white; stroke-width: 0.08 }
.trace.mending { stroke: var(--gold) }

.wing { fill: #d9c9a3 }
.body { fill: #8d7650 }
.feelers { fill: none; stroke: #a48d64; stroke-width: 0.7; stroke-linecap: round }

/* Once the rug is sewn, the stitches show for a moment, and then fade with the chalk and the moth. */
.finish { opacity: 0; transition: opacity 400ms }
.seamless .finish { opacity: 1; animation: fade-in 1500ms 500ms ease-in-out backwards }
.sewn :is(.frame, .frame-line, .ghost, .moth), .seamless :global(:is(.fray, .cuts, .seam-line, .stitch-edges, .stitches)) { opacity: 0; transition: opacity 1000ms 900ms }

@keyframes fade-in {
  from { opacity: 0 }
}
