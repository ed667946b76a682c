import ./grid { Area, Placement, Turn }

// The proof that a rug can be finished short of a dead end rests on this (`Sett.is_legible`). Every
// other placement and square repeats one of these.
test "a seam passes just when one square of it would look right" {
  sett = each(Cloth.all).sett()
  for square in Area.of_size(sett.repeat(), sett.repeat()).cells() {
    var placements = List<Placement>()
    for turn in Turn.all {
      for shift in Area.of_size(sett.repeat(), sett.repeat()).cells() {
        placements.push(Placement { turn, shift })
      }
    }

    for a in placements {
      for b in placements {
        looks_right = sett.look(a.cell_at(square), a.turn) == sett.look(b.cell_at(square), b.turn)
        expect (sett.judge(a, b) == :perfect) == looks_right
      }
    }
  }
}
