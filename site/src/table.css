#table { display: block; width: 100%; height: 100%; user-select: none }

.mat { fill: var(--mat) }
.grid { fill: none; stroke: var(--chalk); stroke-width: 0.02; opacity: 0.1 }
.frame { fill: rgb(255 255 255 / 0.06); stroke: var(--chalk); stroke-width: 0.06; stroke-dasharray: 0.34 0.16; stroke-dashoffset: 0.17; stroke-linecap: round }
.ghost { fill: none; stroke: var(--chalk); stroke-width: 0.03; opacity: 0.22 }

.wing { fill: #d9c9a3 }
.body { fill: #8d7650 }
.feelers { fill: none; stroke: #a48d64; stroke-width: 0.7; stroke-linecap: round }
