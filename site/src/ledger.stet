// What's kept between visits: the work on each remnant, and the best rug that was made from it.
import json { Json }
import ./grid { Cell, Edge, Placement }
import ./mat { Mat }
import ./puzzle { Puzzle }
import ./work { Work }

pub data Draft { lay: List<(Cell, Placement)>, cuts: List<Edge> }
pub Draft is Json

pub fn Draft.of(work: Work) -> Draft {
  Draft { lay: work.lay.map((cell, placement) => (cell, placement)), cuts: work.cuts.keys() }
}

// A draft may have been edited by hand, so it's only believed if it has just the remnant's cloth,
// and all of that is on the mat.
pub fn Draft.restore(self, puzzle: Puzzle) -> Work? {
  claim if result is some(work) { work.has_the_cloth_of(puzzle.solution) }

  lay = Map.of_pairs(@lay)
  mat = Mat.for_puzzle(puzzle)
  if not puzzle.solution.lay.all((cell, _) => lay.has(cell)) { return none }
  if not lay.all(
    (cell, placement) => puzzle.solution.lay.has(cell) and mat.holds(cell, placement)
  ) {
    return none
  }

  cuts = @cuts.filter(
    cut => lay.has(cut.first) and lay.has(cut.second) and cut.first.touches(cut.second)
  )
  Work(lay, cuts: Set.of(cuts.map(cut => Edge.between(cut.first, cut.second))))
}

// The maps are keyed by the remnants' ids.
pub data Ledger {
  last_worked: Text = "",
  drafts: Map<Text, Draft> = Map(),
  rugs: Map<Text, Draft> = Map(),
}

pub Ledger is Json

pub fn Ledger.work_on(self, id: Str, puzzle: Puzzle) -> Work? {
  claim if result is some(work) { work.has_the_cloth_of(puzzle.solution) }

  (try @drafts.get(id)).restore(puzzle)
}

// The rug is kept, and not its price, so that it can be inspected again.
pub fn Ledger.best_rug(self, id: Str, puzzle: Puzzle) -> Work? {
  claim if result is some(work) {
    work.has_the_cloth_of(puzzle.solution) and puzzle.inspect(work).is_perfect()
  }

  work = try (try @rugs.get(id)).restore(puzzle)
  if puzzle.inspect(work).is_perfect() { work } else { none }
}

pub fn Ledger.record(edit self, id: Str, puzzle: Puzzle, work: Work) {
  @last_worked = id
  @drafts[id] = Draft.of(work)
  if not puzzle.inspect(work).is_perfect() { return }
  if @best_rug(id, puzzle) is some(best) and best.pieces().size <= work.pieces().size { return }
  @rugs[id] = Draft.of(work)
}
