// A remnant, and a known way to make a rug of it.
import ./grid { Area, Cell, Placement }
import ./price
import ./rug
import ./sett { Sett }
import ./sketch
import ./work { Work }

pub type Puzzle {
  pub readonly sett: Sett,
  pub readonly side: Int,
  pub readonly solution: Work,
  pub readonly target: Int,
}
  // The target is the number of pieces in a solution that keeps every rule.
  claim rug.is_rug(@solution.patches(), @side, @sett)
  claim @target == @solution.pieces().size

pub fn Puzzle.solved_by(take solution: Work, side: Int, take sett: Sett) -> Puzzle? {
  claim (result is not none) == rug.is_rug((old solution).patches(), side, old sett)

  if not rug.inspect(solution, side, sett).is_perfect() { return none }
  Puzzle { target: solution.pieces().size, sett, side, solution }
}

// Reads a sketch of the remnant and one of the rug, in which each piece has its own letter. In the
// rug, a capital marks a piece that has had a half turn.
pub fn Puzzle.parse(remnant: Str, finished: Str, take sett: Sett) -> Puzzle? {
  cells = sketch.letters(remnant)
  squares = sketch.letters(finished)
  var lay = Map<Cell, Placement>()
  for cell, letter in cells { lay[cell] = try placement_of(letter, cells, squares) }
  Puzzle.solved_by(Work(lay), Area.around(squares.keys()).width(), sett)
}

// A piece's first cell in reading order is still its first in the rug, or else its last.
fn placement_of(letter: u8, cells: Map<Cell, u8>, squares: Map<Cell, u8>) -> Placement? {
  first = try marked(cells, letter).first()
  if marked(squares, letter).first() is some(square) {
    return Placement.putting(first, square, :upright)
  }

  Placement.putting(first, try marked(squares, letter - 'a' + 'A').last(), :half)
}

fn marked(letters: Map<Cell, u8>, letter: u8) -> List<Cell> {
  letters.filter((_, other) => other == letter).keys()
}

// The sound cells of the remnant.
pub fn Puzzle.cells(self) -> List<Cell> { @solution.lay.keys() }

// The gaps that can't be reached from outside the remnant without crossing cloth.
pub fn Puzzle.moth_holes(self) -> List<Cell> {
  cells = @cells()
  bounds = Area.around(cells)
  around = bounds.grown(1)
  var open: List<Cell> = [around.first], visited = 0
  while visited < open.size {
    for next in open[visited].neighbors() {
      if around.has(next) and not cells.has(next) and not open.has(next) { open.push(next) }
    }

    visited += 1
  }

  bounds.cells().filter(cell => not cells.has(cell) and not open.has(cell))
}

// The remnant in one piece, which is the very cloth that the solution was cut from.
pub fn Puzzle.uncut(self, placement: Placement) -> Work {
  claim result.has_the_cloth_of(@solution) and result.is_whole_at(placement)

  Work(Map.of(@cells(), cell => (cell, placement)))
}

pub fn Puzzle.inspect(self, work: Work) -> rug.Inspection {
  claim result.is_perfect() == rug.is_rug(work.patches(), @side, @sett)

  rug.inspect(work, @side, @sett)
}

pub fn Puzzle.price(self, pieces: Int) -> Int {
  claim if pieces == @target { result == 3 * @side * @side }

  price.pounds(u16(@side * @side), u16(@target), u16(pieces))
}

pub proof fn fewer_pieces_fetch_more(puzzle: Puzzle, fewer: Int, more: Int) {
  require 1 <= fewer < more
  claim if puzzle.price(fewer) returns higher {
    if puzzle.price(more) returns lower { higher > lower }
  }
}
