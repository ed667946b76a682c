// What's kept between visits: the work on each remnant, and the best rug that was made from it.
import json { Json }
import ./grid { Cell, Edge, Placement }
import ./mat { Mat }
import ./puzzle { Puzzle }
import ./work { Work }

pub data Draft { lay: List<(Cell, Placement)>, cuts: List<Edge> }
pub Draft is Json

pub fn Draft.of(work: Work) -> Draft {
  Draft { lay: work.lay.map((cell, placement) => (cell, placement)), cuts: work.cuts.keys() }
}

// A draft may have been edited by hand, so it's only believed if it has just the remnant's cloth,
// and all of that is on the mat.
pub fn Draft.restore(self, puzzle: Puzzle) -> Work? {
  claim if result is some(work) { work.has_the_cloth_of(puzzle.solution) }

  lay = Map.of_pairs(@lay)
  mat = Mat.for_puzzle(puzzle)
  if not puzzle.solution.lay.all((cell, _) => lay.has(cell)) { return none }
  if not lay.all(
    (cell, placement) => puzzle.solution.lay.has(cell) and mat.holds(cell, placement)
  ) {
    return none
  }

  cuts = @cuts.filter(
    cut => lay.has(cut.first) and lay.has(cut.second) and cut.first.touches(cut.second)
  )
  Work(lay, cuts: Set.of(cuts.map(cut => Edge.between(cut.first, cut.second))))
}

// A rug is kept, and not its price, so that it can be inspected again.
fn Draft.restore_rug(self, puzzle: Puzzle) -> Work? {
  work = try @restore(puzzle)
  if puzzle.inspect(work).is_perfect() { work } else { none }
}

// The maps are keyed by the remnants' ids. Other files can only change them by `record`.
pub type Ledger {
  pub readonly last_worked: Text = "",
  pub readonly drafts: Map<Text, Draft> = Map(),
  rugs: Map<Text, Draft> = Map(),
}

pub Ledger is Json

pub fn Ledger.new() -> Ledger { Ledger {} }

pub fn Ledger.work_on(self, id: Str, puzzle: Puzzle) -> Work? {
  claim if result is some(work) { work.has_the_cloth_of(puzzle.solution) }

  (try @drafts.get(id)).restore(puzzle)
}

pub fn Ledger.best_rug(self, id: Str, puzzle: Puzzle) -> Work? {
  claim if result is some(work) {
    work.has_the_cloth_of(puzzle.solution) and puzzle.inspect(work).is_perfect()
  }

  (try @rugs.get(id)).restore_rug(puzzle)
}

// Whether the ledger has a rug from this remnant in so many pieces, or fewer.
spec fn Ledger.has_rug_within(self, id: Str, puzzle: Puzzle, pieces: Int) -> Bool {
  @best_rug(id, puzzle) is some(best) and best.pieces().size <= pieces
}

pub fn Ledger.record(edit self, id: Str, puzzle: Puzzle, work: Work) {
  // Whatever is recorded, the best rug is never lost, or replaced by a worse one.
  claim if (old self).best_rug(id, puzzle) is some(before) {
    @has_rug_within(id, puzzle, before.pieces().size)
  }

  // What's saved of the other remnants is left alone.
  claim every other: Text {
    other == id
      or (identical(@rugs.get(other), (old @rugs).get(other))
        and identical(@drafts.get(other), (old @drafts).get(other)))
  }

  draft = Draft.of(work)
  @last_worked = id
  @drafts[id] = draft
  rug = draft.restore_rug(puzzle) else return
  if @best_rug(id, puzzle) is some(best) and best.pieces().size <= rug.pieces().size { return }
  @rugs[id] = draft
}
