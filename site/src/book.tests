import ./grid { Area, Cell, Placement, Turn }
import ./sett { Look }

test "every remnant is one piece with a moth hole and a notch, and its sketch solves it" {
  for remnant in remnants {
    puzzle = remnant.puzzle()
    holes = puzzle.moth_holes()
    expect puzzle.uncut(Placement {}).pieces().size == 1
    expect puzzle.cells().size == puzzle.side * puzzle.side
    expect holes.size > 0
    expect Area.around(puzzle.cells()).cells().size > puzzle.cells().size + holes.size
    expect puzzle.target
      == Set.of(remnant.sketch.lower_ascii().bytes.filter(letter => letter is 'a'..='z')).size
  }
}

expect Set.of(remnants.map(remnant => remnant.id)).size == remnants.size

// False Friend's note promises a patch that's right in all but its weave.
test "the obvious patch for False Friend matches the colors only when it's sideways" {
  sett = remnants[3].puzzle().sett
  (corner, hole) = (Cell { x: 6, y: 1 }, Cell { x: 1, y: 1 })
  var matching = List<Turn>()
  for (turn, square) in [
    (Turn.upright, hole),
    (Turn.quarter, hole.right()),
    (Turn.half, hole.right().below()),
    (Turn.three_quarters, hole.below()),
  ] {
    (patch, wanted) = (sett.look(corner, turn), sett.look(square, :upright))
    if Look { ..patch, lean: wanted.lean } == wanted { matching.push(turn) }
  }

  expect matching == [Turn.three_quarters]
}
