// What's kept between visits: the work on each remnant, and the best rug that was made from it.
import json { Json }
import ./alike {
  are_alike, has_no_more_pieces, has_the_same_joins, is_cut_as_listed, rugs_are_alike,
}
import ./book
import ./grid { Cell, Edge, Placement }
import ./mat { Mat }
import ./outline { Outline }
import ./puzzle { Puzzle }
import ./rug
import ./work { Work }

pub data Draft { lay: List<(Cell, Placement)>, cuts: List<Edge> }
pub Draft is Json

// Whether the draft lists just this work's cells, as they lie, and just its cuts.
spec fn Draft.describes(self, work: Work) -> Bool {
  (every pair in @lay { work.lay.get(pair.0) == pair.1 })
    and (every cell, placement in work.lay { @lay.has((cell, placement)) })
    and every cut: Edge { @cuts.has(cut) == work.cuts.has(cut) }
}

pub fn Draft.of(work: Work) -> Draft {
  claim result.describes(work)

  Draft { lay: work.lay.map((cell, placement) => (cell, placement)), cuts: work.cuts.keys() }
}

// A draft may have been edited by hand, so it's only believed if it has just the remnant's cloth,
// and all of that is on the mat.
pub fn Draft.restore(self, puzzle: Puzzle) -> Work? {
  claim if result is some(work) { work.has_the_cloth_of(puzzle.solution) }

  // An honest draft comes back as it was.
  claim every saved: Work {
    if @describes(saved)
        and saved.has_the_cloth_of(puzzle.solution)
        and Mat.for_puzzle(puzzle).holds_all(saved) {
      result is some(work) and are_alike(work, saved)
    }
  }

  lay = Map.of_pairs(@lay)
  mat = Mat.for_puzzle(puzzle)

  if not puzzle.solution.lay.all((cell, _) => lay.has(cell)) { return none }
  if not lay.all(
    (cell, placement) => puzzle.solution.lay.has(cell) and mat.holds(cell, placement)
  ) {
    return none
  }

  restored = with_sound_cuts(lay, @cuts)
  prove every saved: Work {
    if @describes(saved) { are_alike(restored, saved) }
  } by {
    has_the_same_joins(restored, saved, @cuts)
  }

  restored
}

// Lays the cells out, and keeps those of the cuts that run between two of them.
fn with_sound_cuts(lay: Map<Cell, Placement>, cuts: [Edge]) -> Work {
  claim identical(result.lay, lay) and is_cut_as_listed(result, cuts)

  sound =
    cuts.filter(cut => lay.has(cut.first) and lay.has(cut.second) and cut.first.touches(cut.second))
  Work(lay, cuts: Set.of(sound.map(cut => Edge.between(cut.first, cut.second))))
}

// A rug is kept, and not its price, so that it can be inspected again.
fn Draft.restore_rug(self, puzzle: Puzzle) -> Work? {
  claim if result is some(work) {
    work.has_the_cloth_of(puzzle.solution) and puzzle.inspect(work).is_perfect()
  }

  claim every saved: Work {
    if @describes(saved) and is_rug_of(saved, puzzle) {
      result is some(work) and are_alike(work, saved)
    }
  }

  restored = @restore(puzzle)
  prove every saved: Work {
    if is_rug_of(saved, puzzle) { Mat.for_puzzle(puzzle).holds_all(saved) }
  } by {
    a_rug_is_on_the_mat(saved, puzzle, Mat.for_puzzle(puzzle))
  }

  work = try restored
  found = puzzle.inspect(work)
  prove every saved: Work {
    if are_alike(work, saved) and is_rug_of(saved, puzzle) { found.is_perfect() }
  } by {
    rugs_are_alike(saved, work, puzzle.side, puzzle.sett)
  }

  if found.is_perfect() { work } else { none }
}

proof fn a_rug_is_on_the_mat(work: Work, puzzle: Puzzle, mat: Mat) {
  require is_rug_of(work, puzzle) and mat.holds_the_frame(puzzle.side)
  claim mat.holds_all(work)
}

spec fn is_rug_of(work: Work, puzzle: Puzzle) -> Bool {
  work.has_the_cloth_of(puzzle.solution)
    and work.patches() returns _
    and rug.is_rug(work.patches(), puzzle.side, puzzle.sett)
}

// The maps are keyed by the remnants' ids. Other files can only change them by `record`.
pub type Ledger {
  pub readonly last_worked: Text = "",
  pub readonly drafts: Map<Text, Draft> = Map(),
  rugs: Map<Text, Draft> = Map(),
  pub readonly is_damaged: Bool = false,  // Some of the save couldn't be read, and is left out.
}

pub Ledger is Json { skip is_damaged }

pub fn Ledger.new() -> Ledger { Ledger {} }

// Reads all of a save that's sound, and leaves out the rest. It's none if nothing is left.
pub fn Ledger.read(text: Str) -> Ledger? {
  var ledger = json.decode_saved<Ledger>(text) catch _ { Ledger.salvage(Outline.of(text)) }
  for remnant in book.remnants {
    if ledger.drafts.has(remnant.id) or ledger.rugs.has(remnant.id) {
      ledger.weed(remnant.id, remnant.puzzle())
    }
  }

  if ledger.is_damaged and ledger.drafts.is_empty() and ledger.rugs.is_empty() { return none }
  ledger
}

fn Ledger.salvage(outline: Outline) -> Ledger {
  claim are_read_from(result.drafts, outline.drafts) and are_read_from(result.rugs, outline.rugs)

  Ledger {
    last_worked: outline.last_worked,
    drafts: read_each(outline.drafts),
    rugs: read_each(outline.rugs),
    is_damaged: true,
  }
}

// What's read of each entry depends on its own text, and on no other's.
spec fn are_read_from(drafts: Map<Text, Draft>, entries: Map<Text, Text>) -> Bool {
  every id: Text {
    if entries.get(id) is some(text) {
      identical(drafts.get(id), json.try_decode<Draft>(text))
    } else {
      not drafts.has(id)
    }
  }
}

fn read_each(entries: Map<Text, Text>) -> Map<Text, Draft> {
  claim are_read_from(result, entries)

  var drafts = Map<Text, Draft>()
  for id, text in entries {
    if json.try_decode<Draft>(text) is some(draft) { drafts[id] = draft }
  }

  drafts
}

// Drops this remnant's work if it wouldn't open, and its rug if that wouldn't pass inspection.
fn Ledger.weed(edit self, id: Str, puzzle: Puzzle) {
  claim identical(@work_on(id, puzzle), (old self).work_on(id, puzzle))
  claim identical(@best_rug(id, puzzle), (old self).best_rug(id, puzzle))
  claim @has_the_others_of(old self, id)

  // Nothing is dropped in silence.
  claim @is_damaged
    == (old @is_damaged
      or @drafts.has(id) != (old @drafts).has(id)
      or @rugs.has(id) != (old @rugs).has(id))

  if @work_on(id, puzzle) is none and @drafts.swap_remove(id) is not none { @is_damaged = true }
  if @best_rug(id, puzzle) is none and @rugs.swap_remove(id) is not none { @is_damaged = true }
}

// Whether the two have just the same work and rug for every remnant but this one.
spec fn Ledger.has_the_others_of(self, before: Ledger, id: Str) -> Bool {
  every other: Text {
    other == id
      or (identical(@rugs.get(other), before.rugs.get(other))
        and identical(@drafts.get(other), before.drafts.get(other)))
  }
}

pub fn Ledger.work_on(self, id: Str, puzzle: Puzzle) -> Work? {
  claim if result is some(work) { work.has_the_cloth_of(puzzle.solution) }

  // What was recorded comes back as it was.
  claim every saved: Work {
    if @drafts.get(id) is some(draft)
        and draft.describes(saved)
        and saved.has_the_cloth_of(puzzle.solution)
        and Mat.for_puzzle(puzzle).holds_all(saved) {
      result is some(work) and are_alike(work, saved)
    }
  }

  (try @drafts.get(id)).restore(puzzle)
}

pub fn Ledger.best_rug(self, id: Str, puzzle: Puzzle) -> Work? {
  claim if result is some(work) {
    work.has_the_cloth_of(puzzle.solution) and puzzle.inspect(work).is_perfect()
  }

  (try @rugs.get(id)).restore_rug(puzzle)
}

// Whether the ledger has a rug from this remnant in so many pieces, or fewer.
spec fn Ledger.has_rug_within(self, id: Str, puzzle: Puzzle, pieces: Int) -> Bool {
  @best_rug(id, puzzle) is some(best) and best.pieces().size <= pieces
}

pub fn Ledger.record(edit self, id: Str, puzzle: Puzzle, work: Work) {
  // Whatever is recorded, the best rug is never lost, or replaced by a worse one.
  claim if (old self).best_rug(id, puzzle) is some(before) {
    @has_rug_within(id, puzzle, before.pieces().size)
  }

  // A finished rug is kept, unless there's one as good already.
  claim if work.pieces() returns pieces {
    if is_rug_of(work, puzzle) { @has_rug_within(id, puzzle, pieces.size) }
  }

  // Nobody is credited with a rug that they didn't make.
  claim identical(@rugs.get(id), (old @rugs).get(id))
    or (@rugs.get(id) is some(kept) and kept.describes(work))

  // The work is what the next visit will start from.
  claim @drafts.get(id) is some(saved) and saved.describes(work)

  // What's saved of the other remnants is left alone.
  claim @has_the_others_of(old self, id)

  draft = Draft.of(work)
  @last_worked = id
  @is_damaged = false
  @drafts[id] = draft
  finished = draft.restore_rug(puzzle) else return
  proof if are_alike(finished, work) { has_no_more_pieces(finished, work) }
  if @best_rug(id, puzzle) is some(best) and best.pieces().size <= finished.pieces().size { return }
  @rugs[id] = draft
}
