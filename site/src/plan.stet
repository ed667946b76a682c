// Plans a rug round the cloth that's laid. The book and the cutter propose, and the inspection
// decides.
import ./cutter
import ./grid { Cell, Placement, Turn }
import ./puzzle { Puzzle }
import ./rug { is_in_frame, is_rug }
import ./survey { Survey }
import ./work { Work }

// Whether a rug leaves all laid cloth where it lies, and mends nothing.
pub spec fn finishes(rug: Work, work: Work, puzzle: Puzzle) -> Bool {
  is_rug(rug.patches(), puzzle.side, puzzle.sett)
    and rug.has_the_cloth_of(work)
    and (every cut in work.cuts { rug.cuts.has(cut) })
    and every patch in work.patches() {
      if is_in_frame(patch.square, puzzle.side) { rug.lay.get(patch.cell) == patch.placement }
    }
}

// The finished rug, with the player's cuts and any others that it takes.
pub fn plan(puzzle: Puzzle, work: Work) -> Work? {
  claim if result is some(rug) { finishes(rug, work, puzzle) }

  survey = Survey.of(puzzle, work)
  var proposals = Turn.all.map(turn => by_the_book(puzzle, turn))
  proposals.push(by_the_cutter(work, survey))
  prove every patch in work.patches() {
    if is_in_frame(patch.square, puzzle.side) { not survey.loose.has(patch.cell) }
  }

  var best: Work? = none
  for proposal in proposals {
    invariant if best is some(rug) { finishes(rug, work, puzzle) }

    rug = carried_out(proposal, work, survey.loose)
    if not puzzle.inspect(rug).is_perfect() { continue }
    if best is some(other) and other.pieces().size <= rug.pieces().size { continue }
    best = rug
  }

  best
}

// The book's solution, with the whole rug turned in its frame.
fn by_the_book(puzzle: Puzzle, turn: Turn) -> Map<Cell, Placement> {
  Map.of(puzzle.solution.patches(), patch => {
    var square = patch.square, turned = patch.placement.turn
    for _ in 0..Int(turn) {
      square = Cell { x: puzzle.side - 1 - square.y, y: square.x }
      turned = turned.next()
    }

    (patch.cell, Placement.putting(patch.cell, square, turned))
  })
}

fn by_the_cutter(work: Work, survey: Survey) -> Map<Cell, Placement> {
  Map.of_pairs(
    cutter.largest_first(work, survey).flat_map(fit => fit.cells.map(cell => (cell, fit.placement)))
  )
}

// Only the loose cells follow the proposal. So the book still serves if a piece was laid the other
// way round from the book's, and matches just as well.
fn carried_out(proposal: Map<Cell, Placement>, work: Work, loose: [Cell]) -> Work {
  proved require every cell in loose { work.lay.has(cell) }
  claim result.has_the_cloth_of(work) and every cut in work.cuts { result.cuts.has(cut) }
  claim every cell, placement in work.lay { loose.has(cell) or result.lay.get(cell) == placement }

  var lay = work.lay
  for cell in loose {
    if proposal.get(cell) is some(placement) { lay[cell] = placement }
  }

  Work(lay, cuts: work.cuts)
}
