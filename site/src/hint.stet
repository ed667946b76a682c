// Hints are chalked from the known solution, a little more each time.
import ./grid { Edge }
import ./puzzle { Puzzle }

pub table Hint | caption: Str                           | next_label: Str {
  unasked      | ""                                     | "Hint"
  some_cuts    | "The chalk shows half of the cutting." | "Next hint"
  all_cuts     | "The chalk shows all of the cutting."  | "Next hint"
  layout       | "The chalk shows the cutting, and the seams of the rug." | "Rub out"
}

pub fn Hint.next(self) -> Hint { Hint.all[(Int(self) + 1) % Hint.all.size] }

// The cuts to chalk on the cloth, in its own coordinates.
pub fn Hint.cuts(self, puzzle: Puzzle) -> List<Edge> {
  cuts = puzzle.solution.cuts.keys()
  match self {
    :unasked => []
    :some_cuts => cuts[..cuts.size.ceil_div(2)]
    :all_cuts | :layout => cuts
  }
}

// The seams to chalk in the frame.
pub fn Hint.seams(self, puzzle: Puzzle) -> List<Edge> {
  if self == :layout { puzzle.inspect(puzzle.solution).seams.map(seam => seam.line) } else { [] }
}
