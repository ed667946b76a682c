// Draws all that's on the cutting mat, in the table's own coordinates.
import ./bench { Bench }
import ./blanket { Blanket }
import ./chalk { Chalk, Ring }
import ./cloths { Cloth }
import ./grid { Area, Cell, Edge }
import ./marks { Marks }
import ./mat { Mat }
import ./paths
import ./piece { Hinted, Picked, Piece }
import ./pile { pile }
import ./puzzle { Puzzle }
import ./rug { Inspection }
import ./survey { Survey }
import ./tweed { Yardage }

pub view Scene(
  bench: Bench,
  cloth: Cloth,
  found: Inspection,
  survey: Survey,
  is_sewn: Bool,
  shows_seams: Bool,
) {
  live pieces = pile(bench.work)
  live chalked: List<Edge> = if is_sewn or bench.guide is not none {
    []
  } else {
    bench.chalked_cuts()
  }

  live traced = paths.lines(bench.traced_lines())

  <g class.sewn={is_sewn} class.seamless={is_sewn and not shows_seams}>
    <Backdrop puzzle={bench.puzzle} mat={bench.mat}/>
    if survey.pattern is some(pattern) {
      <g class="needed"><Yardage squares={survey.bare} cloth={cloth} placement={pattern}/></g>
      <path class="gaps" d={paths.squares(survey.bare)}/>
    }

    // A piece that's cut or mended is drawn afresh, or it would slide to its new middle.
    for cells in @pieces key cells {
      <Piece
        cells={cells}
        work={bench.work}
        cloth={cloth}
        chalked={@chalked}
        is_chosen={not is_sewn and bench.would_turn(cells)}
      />
    }
    <g class="frame-line">
      <rect class="shadow" width={bench.puzzle.side} height={bench.puzzle.side}/>
      <rect class="dashes" width={bench.puzzle.side} height={bench.puzzle.side}/>
    </g>

    // Chalk goes over the frame's line, since that's often just where it has to be cut.
    for layer, cells in @pieces key cells {
      cuts = @chalked.filter(cut => cells.has(cut.first))
      if cuts.is_empty() { continue }
      <Hinted
        cells={cells}
        work={bench.work}
        cuts={under_only_the_frames_line(cuts, bench, above: @pieces[layer + 1..])}
      />
    }
    if bench.guide is some(guide) {
      <g class="place"><Ring edges={paths.border(guide.piece.squares())}/></g>
      <Picked
        key={guide.piece.cells}
        cells={guide.piece.cells}
        work={bench.work}
        cuts={bench.chalked_cuts()}
      />
    }
    <Marks found={found} side={bench.puzzle.side}/>
    if is_sewn {
      <g class="finish">
        <Blanket cloth={cloth} side={bench.puzzle.side} placement={bench.work.lay.value_at(0)}/>
      </g>
    } else {
      <g class="layout"><Chalk edges={bench.hint.seams(bench.puzzle)}/></g>
    }
    <path class="trace-shadow" d={@traced}/>
    <path class="trace" class.mending={bench.tool == :mend} d={@traced}/>
  </g>
}

// Those of a piece's cuts that run along the frame's line, and that no piece above it hides.
fn under_only_the_frames_line(cuts: [Edge], bench: Bench, above: [List<Cell>]) -> List<Edge> {
  frame = Area.of_size(bench.puzzle.side, bench.puzzle.side)
  covered = above.flat_map(cells => cells.map(cell => bench.work.square_of(cell)))
  cuts.filter(cut => {
    (a, b) = (bench.work.square_of(cut.first), bench.work.square_of(cut.second))
    frame.has(a) != frame.has(b) and not (covered.has(a) and covered.has(b))
  })
}

// The grid, the frame, and the outline of where the remnant first lay.
view Backdrop(puzzle: Puzzle, mat: Mat) {
  <path class="grid" d={paths.squares(mat.area.cells())}/>
  <rect class="frame" width={puzzle.side} height={puzzle.side}/>
  <g transform="translate({mat.home.shift.x} {mat.home.shift.y})">
    <path class="ghost" d={paths.lines(paths.border(puzzle.cells()))}/>
    if puzzle.moth_holes().first() is some(hole) { <Moth cell={hole}/> }
  </g>
}

view Moth(cell: Cell) {
  <g
    class="moth"
    transform="translate({F64(cell.x) + 0.5} {F64(cell.y) + 0.52}) rotate(28) scale(0.034)"
  >
    <path class="wing" d="M0-5C-4-6-11 1-10 7C-7 9-2 8 0 3z"/>
    <path class="wing" d="M0-5C4-6 11 1 10 7C7 9 2 8 0 3z"/>
    <ellipse class="body" rx="1.6" ry="7"/>
    <path class="feelers" d="M-.5-7Q-2-11-6-11M.5-7Q2-11 6-11M-8 4Q-5 5-3 3M8 4Q5 5 3 3"/>
  </g>
}
