import ./book
import ./dead_end { is_dead_end }
import ./grid { Area }
import ./helpers { Toss, as_in_the_book, slit, tossed }

test "short of a dead end there's a plan, which moves nothing laid and is as good as the cutter's" (
  which: u8,
  toss: Toss,
  slits: List<u8>,
) {
  puzzle = book.remnants[Int(which) % book.remnants.size].puzzle()
  work = slit(tossed(puzzle, [toss]), slits)
  survey = Survey.of(puzzle, work)
  planned = plan(puzzle, work)
  expect (planned is none) == is_dead_end(survey)
  rug = planned else return
  expect survey.laid.all(patch => rug.patches().has(patch))
    and work.cuts.all(cut => rug.cuts.has(cut))
  laid = Work(Map.of(survey.laid, patch => (patch.cell, patch.placement)), cuts: work.cuts)
  expect rug.pieces().size <= laid.pieces().size + cutter.largest_first(work, survey).size
}

test "a start on the book's solution, any way round, is finished as well as the book would" (
  which: u8,
  turn: Turn,
  first: u8,
  others: List<u8>,
  slits: List<u8>,
) {
  puzzle = book.remnants[Int(which) % book.remnants.size].puzzle()
  cells = puzzle.cells()
  laid = (others + [first]).map(at => cells[Int(at) % cells.size])
  work = slit(as_in_the_book(puzzle, laid, turn), slits)
  rug = plan(puzzle, work) else panic("the book finishes it")
  expect rug.pieces().size <= Work(puzzle.solution.lay, cuts: work.cuts).pieces().size
}

test "the book finishes the Long Stair in 3 pieces, where the cutter needs 6 or more" {
  puzzle = book.remnants[10].puzzle()
  work = as_in_the_book(puzzle, Area.of_size(2, 1).cells(), each(Turn.all))
  expect plan(puzzle, work).map(rug => rug.pieces().size) == 3
  expect 1 + cutter.largest_first(work, Survey.of(puzzle, work)).size >= 6
}
