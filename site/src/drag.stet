// Cloth while it's being carried. That's one piece, or in a shift, all of the laid pieces.
//
// Both slide, turn and stop at the mat's edge in the same way. They differ only in these:
// - One piece is held by a cell of its own, and a shift by a bare square of the frame.
// - A tap turns one piece, and does nothing in a shift.
// - One piece becomes the chosen piece, and a shift leaves none chosen (`Bench.press`).
// - A second finger can press Turn in a shift, but not while one piece is carried (toolbar.stet).
import ./grid { Area, Cell, Placement, Turn, goes_with_its_square }
import ./grip { Grip }
import ./mat { Mat }
import ./point { Point }
import ./work { Work }

// A press on a piece that strays no farther than this is a tap.
const tap_distance = 0.25

pub type Drag {
  pub readonly before: Work,
  pub readonly cells: List<Cell>,
  pub readonly is_shift: Bool,
  pub readonly is_tap: Bool,  // One piece has been pressed, and not yet moved or turned.
  pub readonly motion: Placement = Placement {},
  grip: Grip,
}
  claim @before.comes_away(@cells)
  claim not (@is_shift and @is_tap)
  claim every method {
    identical(@before, old @before) and identical(@cells, old @cells) and @is_shift == old @is_shift
  }

// The cell is the one that lies under the point.
pub fn Drag.of_piece(work: Work, cell: Cell, point: Point) -> Drag {
  claim identical(result.before, work) and result.motion == Placement {} and not result.is_shift

  cells = work.piece_with(cell)
  Drag { before: work, cells, is_shift: false, is_tap: true, grip: Grip(point) }
}

// Starts a shift. There's none if nothing is laid, or if the point is outside the frame.
pub fn Drag.of_all_laid(work: Work, side: Int, point: Point) -> Drag? {
  claim if result is some(drag) {
    identical(drag.before, work)
      and drag.motion == Placement {}
      and drag.is_shift
      and drag.carries_all_laid(side)
  }

  frame = Area.of_size(side, side)
  cells = work.reaching_into(frame)
  if not frame.has(point.square()) or cells.is_empty() { return none }
  Drag { before: work, cells, is_shift: true, is_tap: false, grip: Grip(point) }
}

// Whether it carries just the pieces that had a cell in the frame.
pub spec fn Drag.carries_all_laid(self, side: Int) -> Bool {
  every cell: Cell {
    @cells.has(cell) == @before.reaches_into(cell, Area.of_size(side, side))
  }
}

// Where the square that's held lay at first, and where it is now.
fn Drag.start(self) -> Cell { @grip.pressed.square() }
fn Drag.held(self) -> Cell { @motion.square_of(@start()) }

// The square that's held, if the cloth has been turned since it was picked up.
pub fn Drag.turned_square(self) -> Cell? {
  if @grip.is_turned { @held() } else { none }
}

// How the cloth lies now.
pub fn Drag.work(self) -> Work {
  claim result.is_shifted(@before, @cells, @motion)

  var work = @before
  work.shift(@cells, @motion)
  work
}

pub fn Drag.would_follow(self, pointer: Point) -> Bool { @is_tap or @grip.would_follow(pointer) }

pub fn Drag.follow(edit self, pointer: Point, mat: Mat) {
  if pointer.minus(@grip.pressed).reach() > tap_distance { @is_tap = false }
  square = @grip.follow(pointer, held: @held())
  @lay(square, @motion.turn, mat)
}

pub fn Drag.slide(edit self, way: Cell, mat: Mat) { @lay(@held().plus(way), @motion.turn, mat) }

// One piece can always be turned. Several may be too long for the mat, and then nothing happens.
pub fn Drag.turn(edit self, mat: Mat) {
  turn = @motion.turn.next()
  @lay(@held(), turn, mat)
  if @motion.turn == turn { @grip.is_turned = true }
  @is_tap = false
}

// Whether all of the carried cloth is on the mat. Saved work that's off it would be lost.
spec fn Drag.is_on(self, mat: Mat) -> Bool {
  every cell in @cells { mat.area.has(@motion.square_of(@before.square_of(cell))) }
}

// Brings the square that's held as near to this one as the mat allows.
fn Drag.lay(edit self, square: Cell, turn: Turn, mat: Mat) {
  claim identical(self, old self) or (@motion.turn == turn and @is_on(mat))

  squares = @cells.map(cell => @before.square_of(cell))
  @motion = mat.nearest_motion(squares, Placement.putting(@start(), square, turn)) else return
}

// Any two cells that are carried together keep their places against one another. If one lay on a
// spot of the other's cloth, carried on past its edge, then it still does.
pub proof fn keep_their_places(drag: Drag, after: Work, a: Cell, b: Cell, spot: Cell, was: Cell) {
  require after.is_shifted(drag.before, drag.cells, drag.motion)
  require drag.before.lay.has(a) and drag.before.lay.has(b)
  require drag.cells.has(a) and drag.cells.has(b)
  require drag.before.lay[a].puts(a, was) and drag.before.lay[b].puts(spot, was)
  claim every now: Cell { after.lay[a].puts(a, now) == after.lay[b].puts(spot, now) }

  // The cell and the spot lay on one square, and both go where that square does.
  goes_with_its_square(drag.before.lay[a], after.lay[a], drag.motion, a, was)
  goes_with_its_square(drag.before.lay[b], after.lay[b], drag.motion, spot, was)
}
