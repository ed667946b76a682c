// Sorts the cloth into what's laid in the frame and what's loose, and finds the pattern that the
// laid cloth has set for the rest of the rug.
import ./grid { Area, Cell, Placement }
import ./puzzle { Puzzle }
import ./sett { Sett }
import ./work { Patch, Work }

pub data Survey {
  laid: List<Patch>,
  loose: List<Cell>,
  bare: List<Cell>,     // Squares of the frame that have no laid cloth.
  pattern: Placement?,  // How one uncut cloth would lie to show all that's laid, if that agrees.
}

// A cell that's being carried is loose, wherever it is.
pub fn Survey.of(puzzle: Puzzle, work: Work, carried: [Cell] = []) -> Survey {
  frame = Area.of_size(puzzle.side, puzzle.side)
  patches = work.patches()
  laid = patches.filter(patch => is_laid(patch, frame, carried))
  Survey {
    loose: patches.filter(patch => not is_laid(patch, frame, carried)).map(patch => patch.cell),
    bare: frame.cells().filter(square => not laid.any(patch => patch.square == square)),
    pattern: shared_pattern(laid, puzzle.sett),
    laid,
  }
}

fn is_laid(patch: Patch, frame: Area, carried: [Cell]) -> Bool {
  frame.has(patch.square) and not carried.has(patch.cell)
}

fn shared_pattern(laid: [Patch], sett: Sett) -> Placement? {
  pattern = (try laid.first()).placement
  if laid.any(a => laid.any(b => a.square == b.square and a != b)) { return none }
  is_shared = laid.all(
    patch => patch.placement == pattern or sett.judge(pattern, patch.placement) == :perfect
  )
  if is_shared { pattern } else { none }
}
