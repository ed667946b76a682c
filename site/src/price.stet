// What a rug fetches.

// One that meets the target earns three pounds a cell. Two of those shrink in step with the size of
// its pieces, and each extra piece also costs a pound to sew.
pub fn pounds(cells: u16, target: u16, pieces: u16) -> Int {
  require pieces >= 1
  claim if pieces == target { result == 3 * cells }

  // Even a rug that's been cut into single cells is worth something.
  claim if pieces <= cells and target >= 1 { result > 0 }

  Int(cells) + 2 * Int(cells) * target / pieces + target - pieces
}

pub proof fn fewer_pieces_earn_more(cells: u16, target: u16, fewer: u16, more: u16) {
  require 1 <= fewer < more
  claim pounds(cells, target, fewer) > pounds(cells, target, more)
}

expect [u16(1), 2, 3, 4, 25].map(pieces => pounds(25, 2, pieces)) == [126, 75, 57, 48, 6]
