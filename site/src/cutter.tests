import ./book
import ./dead_end { is_dead_end }
import ./grid { Area }
import ./helpers { Toss, slit, tossed }

// Tries every placement, and floods out from every cell.
fn largest_that_fits(work: Work, loose: [Cell], bare: [Cell], placements: [Placement]) -> Int {
  var largest = 0
  for placement in placements {
    var left = loose.filter(cell => bare.has(placement.square_of(cell)))
    while left.pop() is some(start) {
      var piece: List<Cell> = [start]
      while left.find_where(cell => piece.any(other => work.joins(cell, other))) is some(at) {
        piece.push(left.remove(at))
      }

      largest = max(largest, piece.size)
    }
  }

  largest
}

test "the cutter always takes a largest piece that fits, and only a dead end leaves any over" (
  which: u8,
  toss: Toss,
  slits: List<u8>,
) {
  set_time_limit(120s)
  puzzle = book.remnants[Int(which) % book.remnants.size].puzzle()
  work = slit(tossed(puzzle, [toss]), slits)
  survey = Survey.of(puzzle, work)
  pattern = survey.pattern else panic("one piece always agrees")
  shifts = Area.of_size(puzzle.side, puzzle.side).grown(10).cells()
  placements = Turn.all
    .flat_map(turn => shifts.map(shift => Placement { turn, shift }))
    .filter(placement => puzzle.sett.judge(pattern, placement) == :perfect)

  var loose = copy survey.loose, bare = copy survey.bare
  for fit in largest_first(work, survey) {
    expect placements.has(fit.placement)
    expect largest_that_fits(work, fit.cells, bare, [fit.placement]) == fit.cells.size
    expect fit.cells.all(cell => loose.has(cell))
    expect fit.cells.size == largest_that_fits(work, loose, bare, placements)
    loose.retain(cell => not fit.cells.has(cell))
    bare.retain(square => not fit.squares().has(square))
  }

  expect bare.is_empty() == not is_dead_end(survey)
}
