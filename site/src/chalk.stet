import ./grid { Cell, Edge }
import ./paths

// A dashed line of tailor's chalk, with a shadow so that it shows on any check.
pub view Chalk(edges: [Edge]) {
  if not edges.is_empty() {
    <g class="chalk">
      <path class="shadow" d={paths.lines(edges)}/>
      <path class="dashes" d={paths.lines(edges)}/>
    </g>
  }
}

// Chalk that rings something. It's unbroken, so that it isn't taken for a line to cut.
pub view Ring(edges: [Edge], dotted: [Cell] = []) {
  <g class="chalk">
    <path class="shadow" d={paths.lines(edges)}/>
    <path class="line" d={paths.lines(edges)}/>
    <path class="dots" d={paths.dots(dotted)}/>
  </g>
}
