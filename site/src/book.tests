import ./grid { Area, Placement }

test "every remnant is one piece with a moth hole and a notch, and its sketch solves it" {
  for remnant in remnants {
    puzzle = remnant.puzzle()
    holes = puzzle.moth_holes()
    expect puzzle.uncut(Placement {}).pieces().size == 1
    expect puzzle.cells().size == puzzle.side * puzzle.side
    expect holes.size > 0
    expect Area.around(puzzle.cells()).cells().size > puzzle.cells().size + holes.size
    expect puzzle.target
      == Set.of(remnant.sketch.lower_ascii().bytes.filter(letter => letter is 'a'..='z')).size
  }
}

expect Set.of(remnants.map(remnant => remnant.id)).size == remnants.size
