// Marks the seams and the overlaps. Each kind has its own shape as well as its own color.
import ./grid { Edge }
import ./paths
import ./rug { Inspection, Seam }
import ./sett { Match }

pub view Marks(found: Inspection, side: Int) {
  live seams = found.open_seams(side)
  live sewn = paths.lines(judged(@seams, :perfect))
  live broken_checks = paths.zigzags(judged(@seams, :colors_break))
  live broken_weave = paths.lines(judged(@seams, :weave_breaks))

  <g class="marks">
    <pattern id="hatching" patternUnits="userSpaceOnUse" width="0.25" height="0.25">
      <rect class="hatch-ground" width="0.25" height="0.25"/>
      <path class="hatch" d="M0 0l.25 .25M.25 0l-.25 .25"/>
    </pattern>
    <path class="overlap" d={paths.squares(found.doubled)} fill="url(#hatching)"/>
    <path class="seam-line" d={@sewn}/>
    <path class="stitch-edges" d={@sewn}/>
    <path class="stitches" d={@sewn}/>
    <path class="halo" d={@broken_checks + @broken_weave}/>
    <path class="broken-checks" d={@broken_checks}/>
    <path class="broken-weave" d={@broken_weave}/>
  </g>
}

fn judged(seams: [Seam], verdict: Match) -> List<Edge> {
  seams.filter(seam => seam.verdict == verdict).map(seam => seam.line)
}
