// The cutting table: it draws the bench, and passes on what the pointer does.
import ./bench { Bench, pile }
import ./blanket { Blanket }
import ./marks { Marks }
import ./rug { Inspection }
import ./chalk { Chalk }
import ./cloths { Cloth }
import ./grid { Cell, Edge }
import ./paths
import ./piece { Piece }
import ./point { Point }
import ./viewport { Viewport }

pub view Table(
  edit bench: Bench,
  cloth: Cloth,
  found: Inspection,
  is_sewn: Bool,
  shows_seams: Bool,
) {
  // Only the pointer that began a gesture can go on with it, so a second finger does nothing.
  var pointer: Int? = none

  live viewport = Viewport.around(@bench.mat.area)
  live chalked: List<Edge> = if is_sewn { [] } else { @bench.chalked_cuts() }
  live pieces = pile(@bench.work)

  fn point_of(event: PointerEvent) -> Point {
    @viewport.point_at(Point { x: event.x, y: event.y }, event.width, event.height)
  }

  fn press(event: PointerEvent) {
    if is_sewn or event.button != 0 or (@pointer is not none and not @bench.is_idle()) { return }
    @pointer = event.id
    @bench.press(point_of(event))
  }

  fn let_go(event: PointerEvent, is_canceled: Bool) {
    if @pointer != event.id { return }
    @pointer = none
    if is_canceled { @bench.cancel() } else { @bench.release() }
  }

  <svg
    id="table"
    class="tool-{@bench.tool.name}"
    class.sewn={is_sewn}
    class.seamless={is_sewn and not shows_seams}
    class.carrying={@bench.is_carrying()}
    viewBox={@viewport.view_box()}
    role="img"
    aria-label="Cutting table"
    on.pointerdown={press(event)}
    on.pointermove={if @pointer == event.id { @bench.drag(point_of(event)) }}
    on.pointerup={let_go(event, false)}
    on.pointercancel={let_go(event, true)}
  >
    <path class="grid" d={paths.squares(@bench.mat.area.cells())}/>
    <rect class="frame" width={@bench.puzzle.side} height={@bench.puzzle.side}/>
    <g transform="translate({@bench.mat.home.shift.x} {@bench.mat.home.shift.y})">
      <path class="ghost" d={paths.lines(paths.border(@bench.puzzle.cells()))}/>
      if @bench.puzzle.moth_holes().first() is some(hole) { <Moth cell={hole}/> }
    </g>
    for cells in @pieces key cells[0] {
      <Piece
        cells={cells}
        work={@bench.work}
        cloth={cloth}
        chalked={@chalked}
        is_chosen={@bench.can_turn() and not is_sewn and cells.any(cell => cell == @bench.chosen)}
      />
    }
    <Marks found={found} side={@bench.puzzle.side}/>
    if not is_sewn { <Chalk edges={@bench.hint.seams(@bench.puzzle)}/> }
    if is_sewn {
      <g class="finish">
        <Blanket cloth={cloth} side={@bench.puzzle.side} placement={@bench.work.lay.value_at(0)}/>
      </g>
    }
    <path class="trace-shadow" d={paths.lines(@bench.traced_lines())}/>
    <path class="trace" d={paths.lines(@bench.traced_lines())}/>
  </svg>
}

view Moth(cell: Cell) {
  <g
    class="moth"
    transform="translate({F64(cell.x) + 0.5} {F64(cell.y) + 0.52}) rotate(28) scale(0.034)"
  >
    <path class="wing" d="M0-5C-4-6-11 1-10 7C-7 9-2 8 0 3z"/>
    <path class="wing" d="M0-5C4-6 11 1 10 7C7 9 2 8 0 3z"/>
    <ellipse class="body" rx="1.6" ry="7"/>
    <path class="feelers" d="M-.5-7Q-2-11-6-11M.5-7Q2-11 6-11M-8 4Q-5 5-3 3M8 4Q5 5 3 3"/>
  </g>
}
