// What "From here" chalks: one piece of a plan, and the number of pieces in the whole rug.
import ./cutter { Fit }
import ./dead_end { is_dead_end }
import ./grid { Area, Cell, Edge, Placement, Turn }
import ./plan { finishes, plan }
import ./puzzle { Puzzle }
import ./rug { Inspection }
import ./sett { Sett }
import ./survey { Survey }
import ./work { Work }

pub data Guide {
  promised: Int,
  piece: Fit,
  cuts: List<Edge>,  // Those that free the piece, and hadn't been made when it was chalked.
}

// Whether "From here" is on. It takes what the page has already found out about the work.
pub fn can_guide(found: Inspection, survey: Survey) -> Bool {
  found.doubled.is_empty()
    and not survey.bare.is_empty()
    and survey.pattern is not none
    and not is_dead_end(survey)
}

// Of the pieces that have still to be laid, this takes the largest, and then the nearest to free.
pub fn Guide.of(puzzle: Puzzle, work: Work) -> Guide? {
  // The promise is the count of a real rug, and the chalk shows where that rug has one of its
  // pieces.
  claim if result is some(guide) {
    any rug: Work {
      finishes(rug, work, puzzle)
        and guide.promised == rug.pieces().size
        and rug.pieces().has(guide.piece.cells)
        and rug.lay.get(guide.piece.cells[0]) == guide.piece.placement
    }
  }

  rug = try plan(puzzle, work)
  pieces = rug.pieces()
  pieces
    .filter(cells => rug.lay[cells[0]] != work.lay[cells[0]])
    .map(cells => Guide {
      promised: pieces.size,
      piece: Fit { cells, placement: rug.lay[cells[0]] },
      cuts: cuts_that_free(cells, work),
    })
    .min_by(guide => (-guide.piece.cells.size, guide.cuts.size))
}

fn cuts_that_free(cells: [Cell], work: Work) -> List<Edge> {
  cells.flat_map(
    cell => cell.neighbors()
      .filter(other => work.joins(cell, other) and not cells.has(other))
      .map(other => Edge.between(cell, other))
  )
}

// Whether a step did nothing but make chalked cuts, or move the piece by itself.
pub fn Guide.allows(self, before: Work, after: Work) -> Bool {
  before.cuts.all(cut => after.cuts.has(cut))
    and after.cuts.all(cut => before.cuts.has(cut) or @cuts.has(cut))
    and after.lay.all(
      (cell, placement) => before.lay.get(cell) == placement or @piece.cells.has(cell)
    )
}

pub fn Guide.is_done(self, work: Work, sett: Sett) -> Bool {
  @is_suited_by(work.lay[@piece.cells[0]], sett)
}

// The least that the piece still has to be turned.
pub fn Guide.turn_left(self, work: Work, sett: Sett) -> Turn {
  corner = Area.around(@piece.squares()).first
  var turn = work.lay[@piece.cells[0]].turn
  for more in Turn.all {
    shift = corner.minus(Area.around(@piece.cells.map(cell => turn.apply(cell))).first)
    if @is_suited_by(Placement { turn, shift }, sett) { return more }
    turn = turn.next()
  }

  panic("the piece doesn't suit its own place")
}

// Some pieces fill their place and match at two turns. No player could tell which one was planned.
fn Guide.is_suited_by(self, placement: Placement, sett: Sett) -> Bool {
  place = @piece.squares()
  @piece.cells.all(cell => place.has(placement.square_of(cell)))
    and sett.judge(@piece.placement, placement) == :perfect
}
