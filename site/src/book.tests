import ./grid { Area, Cell, Placement }

// The cells that can't be reached from outside the remnant without crossing cloth.
fn moth_holes(cells: [Cell]) -> List<Cell> {
  bounds = Area.around(cells)
  around = Area { first: bounds.first.left().above(), last: bounds.last.right().below() }
  var open: List<Cell> = [around.first], visited = 0
  while visited < open.size {
    for next in open[visited].neighbors() {
      if around.has(next) and not cells.has(next) and not open.has(next) { open.push(next) }
    }

    visited += 1
  }

  bounds.cells().filter(cell => not cells.has(cell) and not open.has(cell))
}

test "every remnant is one piece with a moth hole and a notch, and its sketch solves it" {
  for remnant in remnants {
    puzzle = remnant.puzzle()
    holes = moth_holes(puzzle.cells())
    expect puzzle.uncut(Placement {}).pieces().size == 1
    expect puzzle.cells().size == puzzle.side * puzzle.side
    expect holes.size > 0
    expect Area.around(puzzle.cells()).cells().size > puzzle.cells().size + holes.size
    expect puzzle.target
      == Set.of(remnant.sketch.lower_ascii().bytes.filter(letter => letter is 'a'..='z')).size
  }
}

expect Set.of(remnants.map(remnant => remnant.id)).size == remnants.size
