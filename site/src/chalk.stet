import ./grid { Edge }
import ./paths

// A dashed line of tailor's chalk, with a shadow so that it shows on any check.
pub view Chalk(edges: [Edge]) {
  if not edges.is_empty() {
    <g class="chalk">
      <path class="shadow" d={paths.lines(edges)}/>
      <path class="dashes" d={paths.lines(edges)}/>
    </g>
  }
}
