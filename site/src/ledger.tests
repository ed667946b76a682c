import ./book

fn darn() -> Puzzle { book.remnants[0].puzzle() }

fn with_top_row_cut_off(take work: Work) -> Work {
  for x in 0..5 { work.cut(Edge.between(Cell { x, y: 0 }, Cell { x, y: 1 })) }
  work
}

fn best_count(ledger: Ledger) -> Int? {
  ledger.best_rug("darn", darn()).map(rug => rug.pieces().size)
}

test "every solution comes back from its saved text" {
  for remnant in book.remnants {
    puzzle = remnant.puzzle()
    expect json.decode<Draft>(json.encode(Draft.of(puzzle.solution))).restore(puzzle)
      == puzzle.solution
  }
}

test "only a better rug replaces the best, and unfinished work never does" {
  var ledger = Ledger()
  ledger.record("darn", darn(), darn().uncut(Placement {}))
  expect best_count(ledger) is none
  ledger.record("darn", darn(), with_top_row_cut_off(darn().solution))
  expect best_count(ledger) == 3
  ledger.record("darn", darn(), darn().solution)
  expect best_count(ledger) == 2
  ledger.record("darn", darn(), with_top_row_cut_off(darn().solution))
  ledger.record("darn", darn(), darn().uncut(Placement {}))
  expect best_count(ledger) == 2
}

test "a draft of other cloth, or one that's off the mat, isn't believed" {
  expect Draft.of(book.remnants[2].puzzle().solution).restore(darn()) is none
  for x in [5, Int.max_value(), Int.min_value()] {
    expect Draft.of(darn().uncut(Placement { shift: Cell { x, y: 0 } })).restore(darn()) is none
  }
}

test "rubbing the cuts out of a saved rug doesn't make it one piece" {
  forged = Draft { ..Draft.of(darn().solution), cuts: [] }
  expect best_count(Ledger { rugs: Map.of(["darn"], id => (Text(id), forged)) }) == 2
}

test "made-up cuts never get as far as the table" (cuts: List<Edge>) {
  work = Draft { ..Draft.of(darn().solution), cuts }.restore(darn())
    else panic("the work was thrown away")
  expect work.cuts.all(
    edge => edge.first.touches(edge.second)
      and work.lay.has(edge.first)
      and work.lay.has(edge.second)
  )
}
