// All of the laid pieces, while they're carried together by a bare square.
import ./grid { Area, Cell, Placement, Turn, goes_with_its_square }
import ./mat { Mat }
import ./work { Work }

pub type Shift {
  pub readonly before: Work,
  pub readonly cells: List<Cell>,
  pub readonly from: Cell,  // Where the square that's held started.
  pub readonly motion: Placement = Placement {},
}
  claim @before.comes_away(@cells)
  claim every method {
    identical(@before, old @before) and identical(@cells, old @cells)
  }

// There's none if nothing is laid, or if the square is outside the frame.
pub fn Shift.start(work: Work, side: Int, from: Cell) -> Shift? {
  claim if result is some(shift) {
    identical(shift.before, work) and shift.motion == Placement {} and shift.carries_all_laid(side)
  }

  frame = Area.of_size(side, side)
  cells = work.reaching_into(frame)
  if frame.has(from) and not cells.is_empty() { Shift { before: work, cells, from } } else { none }
}

// Whether it carries just the pieces that had a cell in the frame.
pub spec fn Shift.carries_all_laid(self, side: Int) -> Bool {
  every cell: Cell {
    @cells.has(cell) == @before.reaches_into(cell, Area.of_size(side, side))
  }
}

pub fn Shift.held(self) -> Cell { @motion.square_of(@from) }

// How the cloth lies now.
pub fn Shift.work(self) -> Work {
  claim result.is_shifted(@before, @cells, @motion)

  var work = @before
  work.shift(@cells, @motion)
  work
}

pub fn Shift.slide_to(edit self, square: Cell, mat: Mat) { @lay(square, @motion.turn, mat) }

// Returns false if the pieces are too long to be turned on this mat.
pub fn Shift.turn(edit self, mat: Mat) -> Bool {
  turn = @motion.turn.next()
  @lay(@held(), turn, mat)
  @motion.turn == turn
}

// Whether all of the carried cloth is on the mat. Saved work that's off it would be lost.
spec fn Shift.is_on(self, mat: Mat) -> Bool {
  every cell in @cells { mat.area.has(@motion.square_of(@before.square_of(cell))) }
}

fn Shift.lay(edit self, square: Cell, turn: Turn, mat: Mat) {
  claim identical(self, old self) or (@motion.turn == turn and @is_on(mat))

  squares = @cells.map(cell => @before.square_of(cell))
  @motion = mat.nearest_motion(squares, Placement.putting(@from, square, turn)) else return
}

// Any two cells that are shifted together keep their places against one another. If one lay on a
// spot of the other's cloth, carried on past its edge, then it still does.
pub proof fn keep_their_places(shift: Shift, after: Work, a: Cell, b: Cell, spot: Cell, was: Cell) {
  require after.is_shifted(shift.before, shift.cells, shift.motion)
  require shift.before.lay.has(a) and shift.before.lay.has(b)
  require shift.cells.has(a) and shift.cells.has(b)
  require shift.before.lay[a].puts(a, was) and shift.before.lay[b].puts(spot, was)
  claim every now: Cell { after.lay[a].puts(a, now) == after.lay[b].puts(spot, now) }

  // The cell and the spot lay on one square, and both go where that square does.
  goes_with_its_square(shift.before.lay[a], after.lay[a], shift.motion, a, was)
  goes_with_its_square(shift.before.lay[b], after.lay[b], shift.motion, spot, was)
}
