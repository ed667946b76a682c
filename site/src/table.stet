// The cutting table, with the cloth on it.
import ./cloths { Cloth }
import ./grid { Area, Cell }
import ./mat { Mat }
import ./paths
import ./piece { Piece, laid }
import ./puzzle { Puzzle }
import ./work { Work }

// The mat reaches this far past its last squares.
const rim = 0.4

pub view Table(puzzle: Puzzle, mat: Mat, work: Work, cloth: Cloth) {
  live area = mat.area
  live left = F64(@area.first.x) - rim
  live top = F64(@area.first.y) - rim
  live width = F64(@area.width()) + 2.0 * rim
  live height = F64(@area.height()) + 2.0 * rim

  <svg id="table" viewBox="{@left} {@top} {@width} {@height}" role="img" aria-label="Cutting table">
    <rect class="mat" x={@left} y={@top} width={@width} height={@height} rx="0.3"/>
    <path class="grid" d={paths.squares(@area.cells())}/>
    <rect class="frame" width={puzzle.side} height={puzzle.side}/>
    <g transform={laid(mat.home)}>
      <path class="ghost" d={paths.lines(paths.border(puzzle.cells()))}/>
      if puzzle.moth_holes().first() is some(hole) { <Moth cell={hole}/> }
    </g>
    for cells in work.pieces() key cells[0] { <Piece cells={cells} work={work} cloth={cloth}/> }
  </svg>
}

view Moth(cell: Cell) {
  <g
    class="moth"
    transform="translate({F64(cell.x) + 0.5} {F64(cell.y) + 0.52}) rotate(28) scale(0.034)"
  >
    <path class="wing" d="M0-5C-4-6-11 1-10 7C-7 9-2 8 0 3z"/>
    <path class="wing" d="M0-5C4-6 11 1 10 7C7 9 2 8 0 3z"/>
    <ellipse class="body" rx="1.6" ry="7"/>
    <path class="feelers" d="M-.5-7Q-2-11-6-11M.5-7Q2-11 6-11M-8 4Q-5 5-3 3M8 4Q5 5 3 3"/>
  </g>
}
