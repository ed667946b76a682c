// The line that the shears or the needle follow. It keeps to the threads, however a hand wobbles.
import ./grid { Cell, Edge }
import ./point { Point }

// The pointer has to go this far from a corner to take the next step. It's over a half, so that the
// line doesn't flicker when the pointer rests between two corners.
const step_distance = 0.62

// A click takes a line if it's this near, and isn't so near a corner that it could mean two.
const click_distance = 0.3
const corner_distance = 0.15

pub type Stroke { pub readonly corners: List<Cell>, click: Point? }
  claim @corners.size > 0

pub fn Stroke.new(start: Point) -> Stroke {
  Stroke { corners: [start.nearest_corner()], click: start }
}

fn Stroke.tip(self) -> Cell { @corners[@corners.size - 1] }

pub fn Stroke.would_follow(self, pointer: Point) -> Bool {
  pointer.minus(Point.at(@tip())).reach() >= step_distance
}

// Steps toward the pointer. Going back over the last step takes it back.
pub fn Stroke.follow(edit self, pointer: Point) {
  while @would_follow(pointer) {
    next = step(@tip(), pointer.minus(Point.at(@tip())))
    @click = none
    if @corners.get(@corners.size - 2) == next { _ = @corners.pop() } else { @corners.push(next) }
  }
}

fn step(corner: Cell, way: Point) -> Cell {
  if way.x.abs() >= way.y.abs() {
    if way.x > 0.0 { corner.right() } else { corner.left() }
  } else {
    if way.y > 0.0 { corner.below() } else { corner.above() }
  }
}

// The lines of the table that the stroke covers. One that never moved takes the line that it's on.
pub fn Stroke.lines(self) -> List<Edge> {
  if @click is some(click) { return lines_clicked(click) }
  List.filled_by(@corners.size - 1, at => line_between(@corners[at], @corners[at + 1]))
}

fn lines_clicked(click: Point) -> List<Edge> {
  corner = click.nearest_corner()
  way = click.minus(Point.at(corner))
  is_clear = min(way.x.abs(), way.y.abs()) <= click_distance and way.reach() >= corner_distance
  if is_clear { [line_between(corner, step(corner, way))] } else { [] }
}

fn line_between(a: Cell, b: Cell) -> Edge {
  start = Edge.between(a, b).first
  Edge { first: if a.y == b.y { start.above() } else { start.left() }, second: start }
}
