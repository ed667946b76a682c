// The keyboard's own pointer. The arrows move it, and Space takes hold there or lets go.
import ./bench { Bench }
import ./grid { Cell }
import ./point { Point }

// It has no place, and isn't shown, until a key is used.
pub type Cursor { place: Cell? = none }

pub fn Cursor.new() -> Cursor { Cursor {} }

// Where it's drawn, if it is.
pub fn Cursor.point(self, bench: Bench) -> Point? {
  @place.map(place => aim(bench, standing_place(bench, place)))
}

pub fn Cursor.show(edit self, bench: Bench) { @place = standing_place(bench, @last_place(bench)) }

// Goes a step, with whatever it holds. Turned cloth is moved first, and the cursor follows, since
// a turn can leave the square that's held off the mat.
pub fn Cursor.step(edit self, edit bench: Bench, way: Cell) {
  claim identical(bench.settled_work(), old bench.settled_work())

  wanted = @last_place(bench).plus(way)
  if bench.turned_square() is none {
    bench.drag(aim(bench, standing_place(bench, wanted)))
  } else {
    bench.slide(way)
  }

  @place = standing_place(bench, wanted)
}

// Takes hold, or lets go. That's never a tap, since the keyboard has R to turn a piece.
pub fn Cursor.press(edit self, edit bench: Bench) {
  place = standing_place(bench, @last_place(bench))
  @place = place
  if bench.is_idle() { bench.press(aim(bench, place)) } else { bench.release(taps: false) }
}

// It starts from the corner of where the remnant first lay.
fn Cursor.last_place(self, bench: Bench) -> Cell { @place else bench.mat.home.shift }

// Where the cursor stands, if it's sent to this place. It stays on the mat, and with turned cloth.
fn standing_place(bench: Bench, wanted: Cell) -> Cell {
  place = bench.turned_square() else wanted
  (first, last) = (bench.mat.area.first, bench.mat.area.last)
  extra = if bench.tool == :move { 0 } else { 1 }
  Cell { x: place.x.clamp(first.x, last.x + extra), y: place.y.clamp(first.y, last.y + extra) }
}

// The hand takes a square by its middle, and the other tools go from corner to corner.
fn aim(bench: Bench, place: Cell) -> Point {
  if bench.tool == :move { Point.middle_of(place) } else { Point.at(place) }
}
