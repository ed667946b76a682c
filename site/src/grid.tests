test "a quarter turn is clockwise on the screen" {
  turned = Placement { turn: :quarter, shift: Cell { x: 10, y: 20 } }
  expect turned.square_of(Cell { x: 3, y: 0 }) == Cell { x: 10, y: 23 }
  expect turned.square_of(Cell { x: 0, y: 2 }) == Cell { x: 8, y: 20 }
}

test "the next turn is one quarter more" (turn: Turn, x: i16, y: i16) {
  cell = Cell { x, y }
  expect turn.next().apply(cell) == Turn.quarter.apply(turn.apply(cell))
}

test "an edge is the same from either side" (x: i16, y: i16) {
  cell = Cell { x, y }
  for other in cell.neighbors() {
    expect Edge.between(cell, other) == Edge.between(other, cell)
  }
}

test "the area around some cells just holds them" {
  area = Area.around([Cell { x: 4, y: -1 }, Cell { x: 2, y: 3 }, Cell { x: 3, y: 0 }])
  expect area == Area { first: Cell { x: 2, y: -1 }, last: Cell { x: 4, y: 3 } }
  expect area.width() == 3 and area.height() == 5 and area.cells().size == 15
  expect Area.around([]).cells().is_empty()
}
