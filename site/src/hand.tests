// Whole gestures, for the tests that work a bench with no page. Places are in the table's own
// coordinates.
import ./bench { Bench }
import ./book
import ./grid { Edge }
import ./point { Point }

pub fn drag_between(edit bench: Bench, from: Point, to: Point) {
  bench.press(from)
  bench.drag(to)
  bench.release()
}

pub fn swipe(edit bench: Bench, from: (F64, F64), to: (F64, F64)) {
  drag_between(edit bench, Point { x: from.0, y: from.1 }, Point { x: to.0, y: to.1 })
}

// Makes a stroke along this edge of the cloth, wherever that lies now.
pub fn snip(edit bench: Bench, cut: Edge) {
  line = Edge.between(bench.work.square_of(cut.first), bench.work.square_of(cut.second))
  end = if line.is_level() { line.second.right() } else { line.second.below() }
  drag_between(edit bench, Point.at(line.second), Point.at(end))
}

// The first remnant lies from x = -9 to -3, and its spare corner is the four squares from -4, 2.
pub fn plain_darn() -> Bench { Bench(book.remnants[0].puzzle()) }
