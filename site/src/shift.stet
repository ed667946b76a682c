// All of the laid pieces, while they're carried together by a bare square.
import ./grid { Area, Cell, Placement, Turn }
import ./mat { Mat }
import ./work { Work }

pub type Shift {
  pub readonly before: Work,
  pub readonly cells: List<Cell>,
  pub readonly from: Cell,  // Where the square that's held started.
  pub readonly motion: Placement = Placement {},
}

// There's none if nothing is laid, or if the square is outside the frame.
pub fn Shift.start(work: Work, side: Int, from: Cell) -> Shift? {
  frame = Area.of_size(side, side)
  cells = work.reaching_into(frame)
  if frame.has(from) and not cells.is_empty() { Shift { before: work, cells, from } } else { none }
}

pub fn Shift.held(self) -> Cell { @motion.square_of(@from) }

// How the cloth lies now.
pub fn Shift.work(self) -> Work {
  var work = @before
  work.shift(@cells, @motion)
  work
}

pub fn Shift.slide_to(edit self, square: Cell, mat: Mat) { @lay(square, @motion.turn, mat) }
pub fn Shift.turn(edit self, mat: Mat) { @lay(@held(), @motion.turn.next(), mat) }

fn Shift.lay(edit self, square: Cell, turn: Turn, mat: Mat) {
  squares = @cells.map(cell => @before.square_of(cell))
  @motion = mat.nearest_motion(squares, Placement.putting(@from, square, turn)) else return
}
