// Two works may keep their cells and cuts in different orders, as when one has been saved and read
// back. This proves that the order makes no difference to the count or the inspection.
import ./grid { Cell, Edge }
import ./rug { is_rug }
import ./sett { Sett }
import ./work { Work, lie_apart, stays_outside }

// Every cell lies in the same way in both, and is joined to the same cells.
pub spec fn are_alike(a: Work, b: Work) -> Bool {
  (every cell: Cell { a.lay.get(cell) == b.lay.get(cell) }) and every cell: Cell {
    every other: Cell { a.joins(cell, other) == b.joins(cell, other) }
  }
}

// The work has each listed cut that runs through its cloth, and no other but where cells lie apart.
pub spec fn is_cut_as_listed(work: Work, cuts: [Edge]) -> Bool {
  (every cut in cuts {
    if work.lay.has(cut.first) and work.lay.has(cut.second) and cut.first.touches(cut.second) {
      work.cuts.has(Edge.between(cut.first, cut.second))
    }
  })
    and every cut in work.cuts {
      lie_apart(work.lay, cut)
        or any listed in cuts { Edge.between(listed.first, listed.second) == cut }
    }
}

pub proof fn has_the_same_joins(restored: Work, saved: Work, cuts: [Edge]) {
  require every cell: Cell { restored.lay.get(cell) == saved.lay.get(cell) }
  require every cut: Edge { cuts.has(cut) == saved.cuts.has(cut) }
  require is_cut_as_listed(restored, cuts)
  claim are_alike(restored, saved)

  prove every a: Cell {
    every b: Cell {
      if restored.joins(a, b) { saved.joins(a, b) }
    }
  } by {
    prove if cuts.has(Edge.between(a, b)) { restored.cuts.has(Edge.between(a, b)) }
  }
}

pub proof fn rugs_are_alike(a: Work, b: Work, side: Int, sett: Sett) {
  require are_alike(a, b) and is_rug(a.patches(), side, sett)
  claim is_rug(b.patches(), side, sett)

  has_the_patches(b, a)
}

proof fn has_the_patches(a: Work, b: Work) {
  require are_alike(a, b)
  claim every patch in a.patches() { b.patches().has(patch) }
}

// No two pieces of one start in the same piece of the other.
pub proof fn has_no_more_pieces(a: Work, b: Work) {
  require are_alike(a, b)
  claim a.pieces().size <= b.pieces().size

  (mine, theirs) = (a.pieces(), b.pieces())
  prove every i in 0..mine.size {
    every j in 0..i { place_of(theirs, mine[i]) != place_of(theirs, mine[j]) }
  } by {
    if place_of(theirs, mine[i]) == place_of(theirs, mine[j]) {
      shared = theirs[place_of(theirs, mine[i])]
      lies_within(a, shared, mine[i], mine[i][0])
      lies_within(a, shared, mine[j], mine[j][0])
    }
  }

  pigeonhole_in_range(mine, piece => place_of(theirs, piece), 0, theirs.size)
}

spec fn place_of(pieces: [List<Cell>], piece: [Cell]) -> Int {
  first = piece.first() else return -1
  pieces.find_where(other => other.has(first)) else -1
}

// Cloth that holds together, and has one cell in a piece, starts in that piece.
proof fn lies_within(work: Work, cells: [Cell], piece: [Cell], cell: Cell) {
  require work.holds_together(cells) and work.comes_away(piece)
  require cells.has(cell) and piece.has(cell)
  claim piece.has(cells[0])

  if not piece.has(cells[0]) { stays_outside(work, cells, cells.size, piece) }
}
