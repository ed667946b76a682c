// The seams are judged one at a time. This proves that they add up to what the buyer pays for.
import ./grid { Cell }
import ./rug { is_rug }
import ./sett { Sett, a_piece_shows_the_cloth }
import ./work { Patch }

// No eye could tell a finished rug from a square of uncut cloth. Carry on the pattern of any one of
// its cells, however far, and it's just what every other cell shows.
pub proof fn a_rug_is_unbroken(patches: [Patch], side: Int, sett: Sett, a: Patch, b: Patch) {
  require is_rug(patches, side, sett) and patches.has(a) and patches.has(b)
  require b.placement.puts(b.cell, b.square)
  claim sett.look(b.cell, b.placement.turn) == sett.uncut(a.placement, b.square)

  if patches.first_where(patch => patch.square == Cell { x: 0, y: 0 }) is some(corner) {
    matches_the_corner(patches, side, sett, corner, a)
    matches_the_corner(patches, side, sett, corner, b)
    a_piece_shows_the_cloth(sett, b.placement, b.cell, b.square)
  }
}

// The proof walks to the corner a square at a time, and every step crosses a seam that passes.
proof fn matches_the_corner(patches: [Patch], side: Int, sett: Sett, corner: Patch, patch: Patch) {
  require is_rug(patches, side, sett) and patches.has(corner) and patches.has(patch)
  require corner.square == Cell { x: 0, y: 0 }
  claim sett.judge(corner.placement, patch.placement) == :perfect
  decreases patch.square.x + patch.square.y

  if patch.square == corner.square { return }
  nearer = if patch.square.x > 0 { patch.square.left() } else { patch.square.above() }
  if patches.first_where(other => other.square == nearer) is some(other) {
    matches_the_corner(patches, side, sett, corner, other)
  }
}
