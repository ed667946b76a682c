// Which piece lies on top of which.
import ./grid { Cell }
import ./work { Work }

// The pieces from the bottom of the pile to the top. A small one is never lost under a large one.
pub fn pile(work: Work) -> List<List<Cell>> { work.pieces().sorted_by(piece => -piece.size) }

pub fn top_cell(work: Work, square: Cell) -> Cell? {
  pile(work).flat_map(piece => piece).last_where(cell => work.square_of(cell) == square)
}

pub fn smallest_new_piece(before: Work, after: Work) -> List<Cell>? {
  pile(after).last_where(piece => piece.size < before.piece_with(piece[0]).size)
}
