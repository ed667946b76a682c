// The squared plane that the cloth and the table share, and the ways to lay one on the other.
import json { Json }

// A square of the grid, or the corner at its top left. The y axis points down.
pub data Cell { x: Int, y: Int }
pub Cell is Json

pub fn Cell.plus(self, other: Cell) -> Cell { Cell { x: @x + other.x, y: @y + other.y } }
pub fn Cell.minus(self, other: Cell) -> Cell { Cell { x: @x - other.x, y: @y - other.y } }

pub fn Cell.right(self) -> Cell { Cell { x: @x + 1, y: @y } }
pub fn Cell.left(self) -> Cell { Cell { x: @x - 1, y: @y } }
pub fn Cell.below(self) -> Cell { Cell { x: @x, y: @y + 1 } }
pub fn Cell.above(self) -> Cell { Cell { x: @x, y: @y - 1 } }

pub fn Cell.neighbors(self) -> [Cell; 4] { [@right(), @below(), @left(), @above()] }

// Whether two cells share a side.
pub fn Cell.touches(self, other: Cell) -> Bool {
  claim result == ((@x - other.x).abs() + (@y - other.y).abs() == 1)

  (@y == other.y and are_consecutive(@x, other.x))
    or (@x == other.x and are_consecutive(@y, other.y))
}

fn are_consecutive(a: Int, b: Int) -> Bool { a != b and min(a, b) + 1 == max(a, b) }

// The side that two cells share. The first is the one on the left, or on top.
pub data Edge { first: Cell, second: Cell }
pub Edge is Json

pub fn Edge.between(a: Cell, b: Cell) -> Edge {
  if a.x < b.x or a.y < b.y { Edge { first: a, second: b } } else { Edge { first: b, second: a } }
}

// Whether the edge runs from left to right, with one cell above the other.
pub fn Edge.is_level(self) -> Bool { @first.x == @second.x }

// How far a piece has been turned clockwise. There's no case for turning it over.
pub type Turn = upright | quarter | half | three_quarters
pub Turn is Json

pub table Turn.next(self) -> Turn {
  :upright        => :quarter
  :quarter        => :half
  :half           => :three_quarters
  :three_quarters => :upright
}

pub table Turn.opposite(self) -> Turn {
  :upright        => :upright
  :quarter        => :three_quarters
  :half           => :half
  :three_quarters => :quarter
}

// This turn, and then another.
pub fn Turn.plus(self, more: Turn) -> Turn {
  match more {
    :upright => self
    :quarter => @next()
    :half => @next().next()
    :three_quarters => @next().next().next()
  }
}

pub fn Turn.apply(self, cell: Cell) -> Cell {
  match self {
    :upright => cell
    :quarter => Cell { x: -cell.y, y: cell.x }
    :half => Cell { x: -cell.x, y: -cell.y }
    :three_quarters => Cell { x: cell.y, y: -cell.x }
  }
}

// How a piece lies: it's turned about the cloth's first cell, and then slid across the table.
pub data Placement { turn: Turn = :upright, shift: Cell = Cell { x: 0, y: 0 } }
pub Placement is Json

// The placement with this turn that puts a cell of the cloth on a square of the table.
pub fn Placement.putting(cell: Cell, square: Cell, turn: Turn) -> Placement {
  claim result.turn == turn and result.square_of(cell) == square

  Placement { turn, shift: square.minus(turn.apply(cell)) }
}

// Whether a cell of the cloth lies on this square of the table. Claims ask it in this way, since
// its sums can't overflow.
pub spec fn Placement.puts(self, cell: Cell, square: Cell) -> Bool {
  right = square.x - @shift.x
  down = square.y - @shift.y
  match @turn {
    :upright => right == cell.x and down == cell.y
    :quarter => right == -cell.y and down == cell.x
    :half => right == -cell.x and down == -cell.y
    :three_quarters => right == cell.y and down == -cell.x
  }
}

// The square of the table that a cell of the cloth lies on.
pub fn Placement.square_of(self, cell: Cell) -> Cell {
  claim @puts(cell, result)

  @turn.apply(cell).plus(@shift)
}

// The cell that would lie on a square, if the cloth reached that far.
pub fn Placement.cell_at(self, square: Cell) -> Cell {
  claim @square_of(result) == square

  @turn.opposite().apply(square.minus(@shift))
}

// How a piece lies once it's been turned and slid again. The motion takes each square of the table
// to another, as a placement takes a cell to a square.
pub fn Placement.moved_by(self, motion: Placement) -> Placement {
  claim result.follows(self, motion)

  Placement { turn: @turn.plus(motion.turn), shift: motion.square_of(@shift) }
}

// Whether this is an earlier placement, with its turn and its slide carried on by a motion.
pub spec fn Placement.follows(self, before: Placement, motion: Placement) -> Bool {
  Int(@turn) == (Int(before.turn) + Int(motion.turn)) % 4 and motion.puts(before.shift, @shift)
}

// Then each cell goes just where the motion takes the square that it lay on.
pub proof fn goes_with_its_square(
  before: Placement,
  after: Placement,
  motion: Placement,
  cell: Cell,
  square: Cell,
) {
  require after.follows(before, motion) and before.puts(cell, square)
  claim every moved: Cell { after.puts(cell, moved) == motion.puts(square, moved) }
}

// This is positive if the way from a to b to c bends clockwise. A mirror image changes its sign.
spec fn bend(a: Cell, b: Cell, c: Cell) -> Int {
  (b.x - a.x) * (c.y - a.y) - (b.y - a.y) * (c.x - a.x)
}

// However a piece is laid, it keeps its shape and stays face up.
pub proof fn stays_whole_and_face_up(placement: Placement, a: Cell, b: Cell, c: Cell) {
  claim (placement.square_of(a) == placement.square_of(b)) == (a == b)
  claim placement.square_of(a).touches(placement.square_of(b)) == a.touches(b)
  claim bend(placement.square_of(a), placement.square_of(b), placement.square_of(c))
    == bend(a, b, c)
}

// A rectangle of cells, from `first` up to and including `last`.
pub data Area { first: Cell, last: Cell }

pub fn Area.of_size(width: Int, height: Int) -> Area {
  Area { first: Cell { x: 0, y: 0 }, last: Cell { x: width - 1, y: height - 1 } }
}

// The smallest area that holds all of the cells. If there are none, it's empty.
pub fn Area.around(cells: [Cell]) -> Area {
  claim result.first.x <= result.last.x + 1

  var area = Area.of_size(0, 0)
  for index, cell in cells {
    if index == 0 { area = Area { first: cell, last: cell } }
    area.first = Cell { x: min(area.first.x, cell.x), y: min(area.first.y, cell.y) }
    area.last = Cell { x: max(area.last.x, cell.x), y: max(area.last.y, cell.y) }
  }

  area
}

pub fn Area.width(self) -> Int { @last.x - @first.x + 1 }
pub fn Area.height(self) -> Int { @last.y - @first.y + 1 }
pub fn Area.middle(self) -> Cell { @first.plus(Cell { x: @width() / 2, y: @height() / 2 }) }

pub fn Area.grown(self, margin: Int) -> Area {
  step = Cell { x: margin, y: margin }
  Area { first: @first.minus(step), last: @last.plus(step) }
}

pub fn Area.has(self, cell: Cell) -> Bool {
  @first.x <= cell.x <= @last.x and @first.y <= cell.y <= @last.y
}

// The cells in reading order.
pub fn Area.cells(self) -> List<Cell> {
  claim every cell: Cell { result.has(cell) == @has(cell) }
  claim result.all_distinct(cell => cell)

  var cells = List<Cell>()
  for y in @first.y..@last.y + 1 {
    for x in @first.x..@last.x + 1 {
      invariant every cell in cells { cell.y < y or (cell.y == y and cell.x < x) }

      cells.push(Cell { x, y })
    }
  }

  cells
}
