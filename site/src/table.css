#table {
  position: absolute;
  inset: var(--caption-room) 0 0;
  width: 100%;
  height: calc(100% - var(--caption-room));
  outline: none;
  touch-action: none;
  user-select: none;
  -webkit-user-select: none;
}

#table:focus-visible { outline: 2px solid var(--gold); outline-offset: -4px; border-radius: inherit }

:is(.tool-cut, .tool-mend):not(.locked) { cursor: crosshair }
.tool-move:not(.locked, .busy) :global(.piece) { cursor: grab }
.tool-move.busy { cursor: grabbing }

.hovered { fill: white; stroke: var(--mat); stroke-width: 0.06; pointer-events: none }
.cursor { fill: var(--mat); stroke: var(--gold); stroke-width: 0.09 }
.busy .cursor { fill: var(--gold); stroke: var(--mat) }
#table:not(:focus) .cursor { display: none }
