// Says whether the loose cloth could still finish the rug. Cutting is free, so it could just when
// its cells, taken one at a time, could show what each bare square needs.
import ./grid { Cell, Placement, Turn }
import ./sett { Look, Sett, a_piece_shows_the_cloth, turning_shows_the_same_looks }
import ./survey { Survey, any_rug_shows_the_pattern, shows_all }
import ./work { Patch }

pub fn is_dead_end(survey: Survey) -> Bool {
  // It's never said of cloth that doesn't agree, or of cloth that a rug could be finished round.
  claim if result { survey.pattern is not none }
  claim if result {
    every rug: List<Patch> { not survey.is_finished_by(rug) }
  }

  // If it isn't said of cloth that agrees, there's a way to finish.
  claim if not result and survey.pattern is not none and survey.sett.is_legible() {
    any rest: List<Patch> { survey.is_finished_by(survey.laid + rest) }
  }

  pattern = survey.pattern else return false
  patches = fill(survey.bare, survey.loose, survey.sett, pattern) else {
    prove every rug: List<Patch> {
      every look: Look {
        if survey.is_finished_by(rug) {
          wanted(survey.bare, look, survey.sett, pattern)
            == on_hand(survey.loose, look, survey.sett)
        }
      }
    } by {
      a_rug_uses_what_is_on_hand(survey, pattern, rug, look)
    }

    return true
  }

  prove if survey.sett.is_legible() { survey.is_finished_by(survey.laid + patches) } by {
    filling_finishes(survey, pattern, patches)
  }

  false
}

// Gives each square the first cell that will do. Two cells that will do for one square are alike,
// and will do for all the same squares, so no choice ever has to be taken back.
fn fill(bare: [Cell], loose: [Cell], sett: Sett, pattern: Placement) -> List<Patch>? {
  claim if result is some(patches) {
    patches.map(patch => patch.square) == bare
      and is_permutation(patches.map(patch => patch.cell), loose)
      and look_right(patches, sett, pattern)
  } else {
    any look: Look {
      wanted(bare, look, sett, pattern) != on_hand(loose, look, sett)
    }
  }

  var spare: List<Cell> = loose, patches = List<Patch>()
  for done, square in bare {
    invariant patches.map(patch => patch.square) == bare[..done]
    invariant is_permutation(patches.map(patch => patch.cell) + spare, loose)
    invariant look_right(patches, sett, pattern)
    invariant every look: Look {
      wanted(bare[..done], look, sett, pattern) + on_hand(spare, look, sett)
        == on_hand(loose, look, sett)
    }

    needed = sett.look(pattern.cell_at(square), pattern.turn)
    proof a_piece_shows_the_cloth(sett, pattern, pattern.cell_at(square), square)
    at = spare.find_where(cell => turn_to_show(needed, cell, sett) is not none) else {
      prove on_hand(spare, needed, sett) == 0
      prove wanted(bare, needed, sett, pattern) > wanted(bare[..done], needed, sett, pattern)
      return none
    }

    cell = spare.remove(at)
    turn = try turn_to_show(needed, cell, sett)
    proof turning_shows_the_same_looks(sett, cell, turn)
    patches.push(Patch { cell, placement: Placement.putting(cell, square, turn), square })
  }

  prove if spare.size > 0 { on_hand(spare, sett.look(spare[0], :upright), sett) > 0 }
  if spare.is_empty() { patches } else { none }
}

fn turn_to_show(look: Look, cell: Cell, sett: Sett) -> Turn? {
  claim (result is not none) == sett.can_show(cell, look)
  claim if result is some(turn) { sett.look(cell, turn) == look }

  Turn.all.first_where(turn => sett.look(cell, turn) == look)
}

// The rest of this file is the proof. It counts the squares and the cells of each kind.

spec fn wanted(squares: [Cell], look: Look, sett: Sett, pattern: Placement) -> Int {
  squares.count(square => sett.uncut(pattern, square).turns_into(look))
}

spec fn on_hand(cells: [Cell], look: Look, sett: Sett) -> Int {
  cells.count(cell => sett.can_show(cell, look))
}

spec fn look_right(patches: [Patch], sett: Sett, pattern: Placement) -> Bool {
  every patch in patches {
    patch.placement.puts(patch.cell, patch.square)
      and sett.look(patch.cell, patch.placement.turn) == sett.uncut(pattern, patch.square)
  }
}

proof fn a_rug_uses_what_is_on_hand(survey: Survey, pattern: Placement, rug: [Patch], look: Look) {
  require survey.pattern == pattern and survey.is_finished_by(rug)
  claim wanted(survey.bare, look, survey.sett, pattern) == on_hand(survey.loose, look, survey.sett)

  sett = survey.sett
  prove every patch in rug {
    sett.can_show(patch.cell, look) == sett.uncut(pattern, patch.square).turns_into(look)
  } by {
    any_rug_shows_the_pattern(survey, pattern, rug, patch)
    turning_shows_the_same_looks(sett, patch.cell, patch.placement.turn)
  }

  used = rug.filter(patch => not survey.laid.has(patch) and sett.can_show(patch.cell, look))
  are_as_many(used.map(patch => patch.cell), survey.loose.filter(cell => sett.can_show(cell, look)))
  are_as_many(
    used.map(patch => patch.square),
    survey.bare.filter(square => sett.uncut(pattern, square).turns_into(look)),
  )
}

proof fn are_as_many(a: [Cell], b: [Cell]) {
  require a.all_distinct(cell => cell) and b.all_distinct(cell => cell)
  require every cell in a { b.has(cell) }
  require every cell in b { a.has(cell) }
  claim a.size == b.size

  pigeonhole(a, cell => cell, b)
  pigeonhole(b, cell => cell, a)
}

proof fn filling_finishes(survey: Survey, pattern: Placement, patches: [Patch]) {
  require survey.pattern == pattern and survey.sett.is_legible()
  require patches.map(patch => patch.square) == survey.bare
  require is_permutation(patches.map(patch => patch.cell), survey.loose)
  require look_right(patches, survey.sett, pattern)
  claim survey.is_finished_by(survey.laid + patches)

  prove every patch in patches { survey.sett.judge(pattern, patch.placement) == :perfect } by {
    a_piece_shows_the_cloth(survey.sett, patch.placement, patch.cell, patch.square)
  }

  prove shows_all(pattern, survey.laid + patches, survey.sett)
  prove every a in survey.laid + patches {
    every b in survey.laid + patches { survey.sett.judge(a.placement, b.placement) == :perfect }
  }
}
