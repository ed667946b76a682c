// A cutter who fills the bare squares by always taking a largest piece of loose cloth that fits.
import ./grid { Cell, Placement, Turn }
import ./survey { Survey }
import ./work { Work }

// Loose cloth that holds together, and a way to lay it on bare squares that keeps to the pattern.
pub data Fit { cells: List<Cell>, placement: Placement }

// The pieces, in the order that they're taken. Short of a dead end, they leave no square bare.
pub fn largest_first(work: Work, survey: Survey) -> List<Fit> {
  var fits = all_fits(work, survey), taken = List<Fit>()
  while fits.min_by(rank) is some(best) {
    (cells, squares) = (Set.of(best.cells), Set.of(best.squares()))
    taken.push(best)
    fits = fits.flat_map(fit => fit.without(cells, squares, work))
  }

  taken
}

// Ties go by nothing that a player changes by following the plan, or by reloading. So once any of
// its pieces is laid, the cutter takes the same others again, and the promised count is kept.
fn rank(fit: Fit) -> (Int, Int, Int, Int) {
  (-fit.cells.size, Int(fit.placement.turn), fit.placement.shift.y, fit.placement.shift.x)
}

pub fn Fit.squares(self) -> List<Cell> { @cells.map(cell => @placement.square_of(cell)) }

fn all_fits(work: Work, survey: Survey) -> List<Fit> {
  pattern = survey.pattern else return []
  var landing = Map<Placement, List<Cell>>()
  for turn in Turn.all {
    for cell in survey.loose {
      for square in survey.bare {
        landing.get_or_insert(Placement.putting(cell, square, turn), []).push(cell)
      }
    }
  }

  var fits = List<Fit>()
  for placement, cells in landing {
    if survey.sett.judge(pattern, placement) == :perfect {
      fits.append(parted(cells, placement, work))
    }
  }

  fits
}

// What's left of a fit once another piece has used these cells and these squares.
fn Fit.without(self, cells: Set<Cell>, squares: Set<Cell>, work: Work) -> List<Fit> {
  left = @cells.filter(cell => not cells.has(cell) and not squares.has(@placement.square_of(cell)))
  if left.size == @cells.size { [self] } else { parted(left, @placement, work) }
}

// A fit for each group of these cells that holds together.
fn parted(cells: [Cell], placement: Placement, work: Work) -> List<Fit> {
  Work(Map.of(cells, cell => (cell, placement)), cuts: work.cuts)
    .pieces()
    .map(piece => Fit { cells: piece, placement })
}
