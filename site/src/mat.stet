// The cutting mat: how large it is, and where things lie on it.
import ./grid { Area, Cell, Placement, Turn }
import ./puzzle { Puzzle }
import ./work { Work }

// The frame starts at 0, 0, and the remnant is first laid at `home`, to the left of it.
pub data Mat { area: Area, home: Placement }

const margin = 1
const gap = 2

pub fn Mat.for_puzzle(puzzle: Puzzle) -> Mat {
  claim result.holds_the_frame(puzzle.side)

  remnant = Area.around(puzzle.cells())
  side = puzzle.side

  // There's room for the whole remnant to be turned on its side, or to be tried over the frame.
  height = max(remnant.width(), max(remnant.height(), side) + 2 * margin)
  border = (height - side).ceil_div(2)
  corner = Cell { x: -gap - remnant.width(), y: (side - remnant.height()).floor_div(2) }
  Mat {
    area: Area {
      first: Cell { x: corner.x - margin, y: -border },
      last: Cell { x: side + gap - 1, y: side + border - 1 },
    },
    home: Placement.putting(remnant.first, corner, :upright),
  }
}

// Lays a piece with one of its cells on a square, or as near to that as keeps it all on the mat.
pub fn Mat.lay(self, edit work: Work, cell: Cell, square: Cell, turn: Turn) {
  claim work.has_the_cloth_of(old work) and identical(work.cuts, old work.cuts)

  wanted = Placement.putting(cell, square, turn)
  nudge = @nudge_for(work.piece_with(cell).map(other => wanted.square_of(other)))
  work.move(cell, Placement.putting(cell, square.plus(nudge), turn))
}

// The motion that's nearest to the one wanted, and leaves what's on these squares on the mat. One
// piece always fits, but several may be too long to lie across it, and then there's none.
pub fn Mat.nearest_motion(self, squares: [Cell], wanted: Placement) -> Placement? {
  claim if result is some(motion) {
    motion.turn == wanted.turn and every square in squares { @area.has(motion.square_of(square)) }
  }

  nudge = @nudge_for(squares.map(square => wanted.square_of(square)))
  motion = Placement { ..wanted, shift: wanted.shift.plus(nudge) }
  if squares.all(square => @area.has(motion.square_of(square))) { motion } else { none }
}

// The least slide that brings these squares onto the mat, if they fit.
fn Mat.nudge_for(self, squares: [Cell]) -> Cell {
  covered = Area.around(squares)
  Cell {
    x: max(@area.first.x - covered.first.x, 0) + min(@area.last.x - covered.last.x, 0),
    y: max(@area.first.y - covered.first.y, 0) + min(@area.last.y - covered.last.y, 0),
  }
}

pub spec fn Mat.holds_the_frame(self, side: Int) -> Bool {
  @area.first.x <= 0
    and @area.first.y <= 0
    and @area.last.x >= side - 1
    and @area.last.y >= side - 1
}

// Whether all of the cloth is on the mat.
pub spec fn Mat.holds_all(self, work: Work) -> Bool {
  every cell, placement in work.lay {
    any square: Cell { placement.puts(cell, square) and @area.has(square) }
  }
}

// Whether a cell that's laid in this way is on the mat. It's safe for any placement at all.
pub fn Mat.holds(self, cell: Cell, placement: Placement) -> Bool {
  claim every square: Cell {
    if placement.puts(cell, square) { result == @area.has(square) }
  }

  turned = placement.turn.apply(cell)
  Area { first: @area.first.minus(turned), last: @area.last.minus(turned) }.has(placement.shift)
}
