// A place on the table, which needn't be on the grid.
import ./grid { Area, Cell }

pub data Point { x: F64, y: F64 }

pub fn Point.at(corner: Cell) -> Point { Point { x: F64(corner.x), y: F64(corner.y) } }

pub fn Point.middle_of(square: Cell) -> Point {
  Point { x: F64(square.x) + 0.5, y: F64(square.y) + 0.5 }
}

pub fn Point.minus(self, other: Point) -> Point { Point { x: @x - other.x, y: @y - other.y } }

// How far it is from 0, 0 along whichever axis is farther.
pub fn Point.reach(self) -> F64 { max(@x.abs(), @y.abs()) }

pub fn Point.square(self) -> Cell { Cell { x: whole(@x.floor()), y: whole(@y.floor()) } }
pub fn Point.nearest_corner(self) -> Cell { Cell { x: whole(@x.round()), y: whole(@y.round()) } }

fn whole(number: F64) -> Int { number.to_int() else panic("the pointer is nowhere") }

pub fn Point.kept_in(self, area: Area) -> Point {
  Point {
    x: @x.clamp(F64(area.first.x), F64(area.last.x + 1)),
    y: @y.clamp(F64(area.first.y), F64(area.last.y + 1)),
  }
}
