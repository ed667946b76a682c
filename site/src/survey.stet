// Sorts the cloth into what's laid in the frame and what's loose, and finds the pattern that the
// laid cloth has set for the rest of the rug.
import ./grid { Area, Cell, Placement }
import ./puzzle { Puzzle }
import ./rug { is_in_frame, is_rug, lies_flat }
import ./sett { Sett, seams_are_judged_by_the_threads }
import ./unbroken { a_rug_is_unbroken }
import ./work { Patch, Work }

pub type Survey {
  pub readonly side: Int,
  pub readonly sett: Sett,
  pub readonly laid: List<Patch>,
  pub readonly loose: List<Cell>,
  pub readonly bare: List<Cell>,
  pub readonly pattern: Placement?,  // How one uncut cloth would lie to show all that's laid.
}
  claim every patch in @laid {
    is_in_frame(patch.square, @side) and patch.placement.puts(patch.cell, patch.square)
  }

  // No cell or square is listed twice.
  claim @laid.all_distinct(patch => patch.cell) and @loose.all_distinct(cell => cell)
  claim every patch in @laid { not @loose.has(patch.cell) }
  claim @bare.all_distinct(square => square)
  claim every square: Cell {
    @bare.has(square)
      == (is_in_frame(square, @side) and every patch in @laid { patch.square != square })
  }

  // There's a pattern just when the laid cloth agrees.
  claim (@pattern is not none) == agrees(@laid, @sett)
  claim if @pattern is some(pattern) { shows_all(pattern, @laid, @sett) }

spec fn agrees(laid: [Patch], sett: Sett) -> Bool {
  laid.size > 0 and lies_flat(laid) and any uncut: Placement { shows_all(uncut, laid, sett) }
}

pub spec fn shows_all(uncut: Placement, patches: [Patch], sett: Sett) -> Bool {
  every patch in patches { sett.judge(uncut, patch.placement) == :perfect }
}

// A cell that's being carried is loose, wherever it is.
pub fn Survey.of(puzzle: Puzzle, work: Work, carried: [Cell] = []) -> Survey {
  claim result.side == puzzle.side and result.sett == puzzle.sett
  claim every patch: Patch {
    result.laid.has(patch)
      == (work.patches().has(patch)
        and is_in_frame(patch.square, puzzle.side)
        and not carried.has(patch.cell))
  }

  claim every cell: Cell {
    result.loose.has(cell)
      == (work.lay.has(cell) and every patch in result.laid { patch.cell != cell })
  }

  frame = Area.of_size(puzzle.side, puzzle.side)
  patches = work.patches()
  prove patches.map(patch => patch.cell).all_distinct(cell => cell)
  prove patches.all_distinct(patch => patch.cell)
  laid = patches.filter(patch => is_laid(patch, frame, carried))
  Survey {
    side: puzzle.side,
    sett: puzzle.sett,
    loose: patches.filter(patch => not is_laid(patch, frame, carried)).map(patch => patch.cell),
    bare: frame.cells().filter(square => not laid.any(patch => patch.square == square)),
    pattern: shared_pattern(laid, puzzle.sett),
    laid,
  }
}

fn is_laid(patch: Patch, frame: Area, carried: [Cell]) -> Bool {
  frame.has(patch.square) and not carried.has(patch.cell)
}

fn shared_pattern(laid: [Patch], sett: Sett) -> Placement? {
  claim (result is not none) == agrees(laid, sett)
  claim if result is some(pattern) { shows_all(pattern, laid, sett) }

  pattern = (try laid.first()).placement
  if laid.any(a => laid.any(b => a.square == b.square and a != b)) { return none }
  is_shared = laid.all(
    patch => patch.placement == pattern or sett.judge(pattern, patch.placement) == :perfect
  )
  if is_shared { pattern } else { none }
}

// Whether this is a rug that leaves the laid cloth where it lies, and uses each loose cell once.
// It may be cut anywhere.
pub spec fn Survey.is_finished_by(self, rug: [Patch]) -> Bool {
  is_rug(rug, @side, @sett)
    and rug.all_distinct(patch => patch.cell)
    and (every patch in @laid { rug.has(patch) })
    and (every cell in @loose {
      any patch in rug { patch.cell == cell }
    })
    and every patch in rug {
      patch.placement.puts(patch.cell, patch.square)
        and (@laid.has(patch) or @loose.has(patch.cell))
    }
}

// Each square of any rug that's finished round the laid cloth shows what the pattern does there.
pub proof fn any_rug_shows_the_pattern(
  survey: Survey,
  pattern: Placement,
  rug: [Patch],
  patch: Patch,
) {
  require survey.pattern == pattern and survey.is_finished_by(rug) and rug.has(patch)
  claim survey.sett.look(patch.cell, patch.placement.turn)
    == survey.sett.uncut(pattern, patch.square)

  a_rug_is_unbroken(rug, survey.side, survey.sett, survey.laid[0], patch)
  seams_are_judged_by_the_threads(survey.sett, pattern, survey.laid[0].placement)
}
