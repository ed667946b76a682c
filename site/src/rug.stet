// Says how near the pieces are to being a rug. The rug's frame is the square of the table that
// starts at 0, 0.
import ./grid { Area, Cell, Edge }
import ./sett { Match, Sett }
import ./work { Patch, Work }

// A line of the table where two cells meet that aren't joined, and so would have to be sewn.
pub data Seam { line: Edge, verdict: Match }

pub data Inspection {
  bare: List<Cell>,     // Squares of the frame that have no cloth.
  doubled: List<Cell>,  // Squares, anywhere, that have more than one layer.
  outside: List<Cell>,  // Squares beyond the frame that have cloth.
  seams: List<Seam>,
}

pub fn Inspection.is_perfect(self) -> Bool {
  @bare.is_empty()
    and @doubled.is_empty()
    and @outside.is_empty()
    and @seams.all(seam => seam.verdict == :perfect)
}

// The seams that are worth showing: those in the frame, and not under or over other cloth.
pub fn Inspection.open_seams(self, side: Int) -> List<Seam> {
  claim every seam: Seam {
    result.has(seam)
      == (@seams.has(seam)
        and is_open(self, seam.line.first, side)
        and is_open(self, seam.line.second, side))
  }

  frame = Area.of_size(side, side)
  @seams.filter(
    seam => [seam.line.first, seam.line.second].all(
      square => frame.has(square) and not @doubled.has(square)
    )
  )
}

spec fn is_open(found: Inspection, square: Cell, side: Int) -> Bool {
  is_in_frame(square, side) and not found.doubled.has(square)
}

// The rules of the game, as the brief gives them.
pub spec fn is_rug(patches: [Patch], side: Int, sett: Sett) -> Bool {
  stays_in_frame(patches, side)
    and covers_frame(patches, side)
    and lies_flat(patches)
    and matches_up(patches, sett)
}

pub spec fn is_in_frame(square: Cell, side: Int) -> Bool {
  0 <= square.x < side and 0 <= square.y < side
}

spec fn stays_in_frame(patches: [Patch], side: Int) -> Bool {
  every patch in patches { is_in_frame(patch.square, side) }
}

spec fn covers_frame(patches: [Patch], side: Int) -> Bool {
  every square: Cell {
    if is_in_frame(square, side) {
      any patch in patches { patch.square == square }
    }
  }
}

pub spec fn lies_flat(patches: [Patch]) -> Bool {
  every a in patches {
    every b in patches { a == b or a.square != b.square }
  }
}

spec fn matches_up(patches: [Patch], sett: Sett) -> Bool {
  every a in patches {
    every b in patches {
      if a.square.touches(b.square) { sett.judge(a.placement, b.placement) == :perfect }
    }
  }
}

// Whether b lies just to the right of a, or just below it, without being joined to it.
spec fn would_be_sewn(a: Patch, b: Patch, work: Work) -> Bool {
  right = b.square.x - a.square.x
  down = b.square.y - a.square.y
  ((right == 1 and down == 0) or (right == 0 and down == 1)) and not work.joins(a.cell, b.cell)
}

spec fn seam_of(a: Patch, b: Patch, sett: Sett) -> Seam {
  Seam {
    line: Edge { first: a.square, second: b.square },
    verdict: sett.judge(a.placement, b.placement),
  }
}

// There's a seam just where two cells would be sewn, and each has the verdict on its own two sides.
spec fn are_the_seams(seams: [Seam], patches: [Patch], work: Work, sett: Sett) -> Bool {
  (every a in patches {
    every b in patches {
      if would_be_sewn(a, b, work) { seams.has(seam_of(a, b, sett)) }
    }
  }) and every seam in seams { is_a_seam(seam, patches, work, sett) }
}

spec fn is_a_seam(seam: Seam, patches: [Patch], work: Work, sett: Sett) -> Bool {
  any a in patches {
    any b in patches { would_be_sewn(a, b, work) and seam == seam_of(a, b, sett) }
  }
}

pub fn inspect(work: Work, side: Int, sett: Sett) -> Inspection {
  claim result.is_perfect() == is_rug(work.patches(), side, sett)
  claim are_the_seams(result.seams, work.patches(), work, sett)

  patches = work.patches()
  Inspection {
    bare: bare_squares(patches, side),
    doubled: doubled_squares(patches),
    outside: squares_outside(patches, side),
    seams: seams_between(patches, work, sett),
  }
}

fn bare_squares(patches: [Patch], side: Int) -> List<Cell> {
  claim result.is_empty() == covers_frame(patches, side)

  Area.of_size(side, side)
    .cells()
    .filter(square => not patches.any(patch => patch.square == square))
}

fn doubled_squares(patches: [Patch]) -> List<Cell> {
  claim result.is_empty() == lies_flat(patches)

  patches.filter(a => patches.any(b => a.square == b.square and a != b)).map(patch => patch.square)
}

fn squares_outside(patches: [Patch], side: Int) -> List<Cell> {
  claim result.is_empty() == stays_in_frame(patches, side)

  frame = Area.of_size(side, side)
  patches.filter(patch => not frame.has(patch.square)).map(patch => patch.square)
}

fn seams_between(patches: [Patch], work: Work, sett: Sett) -> List<Seam> {
  proved require every patch in patches { work.lay.get(patch.cell) == patch.placement }
  claim result.all(seam => seam.verdict == :perfect) == matches_up(patches, sett)
  claim are_the_seams(result, patches, work, sett)

  var seams = List<Seam>()
  for i, a in patches {
    invariant every seam in seams { is_a_seam(seam, patches, work, sett) }
    invariant every done in patches[..i] {
      every b in patches {
        if would_be_sewn(done, b, work) { seams.has(seam_of(done, b, sett)) }
      }
    }

    for j, b in patches {
      invariant every done in patches[..i] {
        every other in patches {
          if would_be_sewn(done, other, work) { seams.has(seam_of(done, other, sett)) }
        }
      }

      invariant every other in patches[..j] {
        if would_be_sewn(a, other, work) { seams.has(seam_of(a, other, sett)) }
      }

      if comes_before(a.square, b.square) and not work.joins(a.cell, b.cell) {
        seams.push(Seam {
          line: Edge.between(a.square, b.square),
          verdict: sett.judge(a.placement, b.placement),
        })
      }
    }
  }

  seams
}

// Each pair of squares that touch is taken once, from the left or from above.
fn comes_before(a: Cell, b: Cell) -> Bool { a.touches(b) and Edge.between(a, b).first == a }
