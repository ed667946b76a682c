// Whole gestures, for the tests that work a bench with no page. Places are in the table's own
// coordinates.
import ./bench { Bench }
import ./book
import ./grid { Cell, Edge }
import ./point { Point }

pub fn drag_between(edit bench: Bench, from: Point, to: Point) {
  bench.press(from)
  bench.drag(to)
  bench.release()
}

pub fn swipe(edit bench: Bench, from: (F64, F64), to: (F64, F64)) {
  drag_between(edit bench, Point { x: from.0, y: from.1 }, Point { x: to.0, y: to.1 })
}

// Makes a stroke along this edge of the cloth, wherever that lies now.
pub fn snip(edit bench: Bench, cut: Edge) {
  line = Edge.between(bench.work.square_of(cut.first), bench.work.square_of(cut.second))
  end = if line.is_level() { line.second.right() } else { line.second.below() }
  drag_between(edit bench, Point.at(line.second), Point.at(end))
}

// The first remnant lies from x = -9 to -3, and its spare corner is the four squares from -4, 2.
pub fn plain_darn() -> Bench { Bench(book.remnants[0].puzzle()) }

// The top left cell of that corner.
pub const corner = Cell { x: 5, y: 2 }

pub fn with_corner_cut() -> Bench {
  var bench = plain_darn()
  swipe(edit bench, (-4.0, 2.0), (-4.0, 4.0))
  bench
}

// Picks up one of the cells with Move, and carries it to the frame's third row.
pub fn lift(edit bench: Bench, which: u8, x: Int) {
  bench.choose_tool(:move)
  cell = bench.work.lay.key_at(Int(which) % bench.work.lay.size)
  bench.press(Point.middle_of(bench.work.square_of(cell)))
  bench.drag(Point.middle_of(Cell { x, y: 2 }))
}
