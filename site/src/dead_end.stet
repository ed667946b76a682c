// Says whether the loose cloth could still finish the rug. Cutting is free, so it could just when
// its cells, taken one at a time, could show what each bare square needs.
import ./grid { Cell, Placement, Turn }
import ./sett { Look, Sett }
import ./survey { Survey }
import ./work { Patch }

// Cloth that doesn't agree isn't called a dead end.
pub fn is_dead_end(survey: Survey, sett: Sett) -> Bool {
  pattern = survey.pattern else return false
  fill(survey.bare, survey.loose, sett, pattern) is none
}

// Gives each square the first cell that will do. Two cells that will do for one square are alike,
// and will do for all the same squares, so no choice ever has to be taken back.
fn fill(bare: [Cell], loose: [Cell], sett: Sett, pattern: Placement) -> List<Patch>? {
  var spare: List<Cell> = loose, patches = List<Patch>()
  for square in bare {
    needed = sett.look(pattern.cell_at(square), pattern.turn)
    cell = spare.remove(try spare.find_where(cell => turn_to_show(needed, cell, sett) is not none))
    turn = try turn_to_show(needed, cell, sett)
    patches.push(Patch { cell, placement: Placement.putting(cell, square, turn), square })
  }

  if spare.is_empty() { patches } else { none }
}

fn turn_to_show(look: Look, cell: Cell, sett: Sett) -> Turn? {
  Turn.all.first_where(turn => sett.look(cell, turn) == look)
}
