// Plans a rug round the cloth that's laid. The book and the cutter propose, and the inspection
// decides.
import ./cutter
import ./grid { Cell, Placement, Turn }
import ./puzzle { Puzzle }
import ./survey { Survey }
import ./work { Work }

// The finished rug, with the player's cuts and any others that it takes.
pub fn plan(puzzle: Puzzle, work: Work) -> Work? {
  survey = Survey.of(puzzle, work)
  var proposals = Turn.all.map(turn => by_the_book(puzzle, turn))
  proposals.push(by_the_cutter(puzzle, work, survey))
  proposals
    .map(proposal => carried_out(proposal, work, survey.loose))
    .filter(rug => puzzle.inspect(rug).is_perfect())
    .min_by(rug => rug.pieces().size)
}

// The book's solution, with the whole rug turned in its frame.
fn by_the_book(puzzle: Puzzle, turn: Turn) -> Map<Cell, Placement> {
  Map.of(puzzle.solution.patches(), patch => {
    var square = patch.square, turned = patch.placement.turn
    for _ in 0..Int(turn) {
      square = Cell { x: puzzle.side - 1 - square.y, y: square.x }
      turned = turned.next()
    }

    (patch.cell, Placement.putting(patch.cell, square, turned))
  })
}

fn by_the_cutter(puzzle: Puzzle, work: Work, survey: Survey) -> Map<Cell, Placement> {
  Map.of_pairs(
    cutter.largest_first(work, survey, puzzle.sett)
      .flat_map(fit => fit.cells.map(cell => (cell, fit.placement)))
  )
}

// Only the loose cells follow the proposal. So the book still serves if a piece was laid the other
// way round from the book's, and matches just as well.
fn carried_out(proposal: Map<Cell, Placement>, work: Work, loose: [Cell]) -> Work {
  var lay = work.lay
  for cell in loose {
    if proposal.get(cell) is some(placement) { lay[cell] = placement }
  }

  Work(lay, cuts: work.cuts)
}
