import ./grid { Area, Cell, Placement, Turn }

test "a seam passes just when one square of it would look right" {
  square = Cell { x: 0, y: 0 }
  for cloth in Cloth.all {
    sett = cloth.sett()
    var placements = List<Placement>()
    for turn in Turn.all {
      for shift in Area.of_size(sett.repeat(), sett.repeat()).cells() {
        placements.push(Placement { turn, shift })
      }
    }

    for a in placements {
      for b in placements {
        looks_right = sett.look(a.cell_at(square), a.turn) == sett.look(b.cell_at(square), b.turn)
        expect (sett.judge(a, b) == :perfect) == looks_right
      }
    }
  }
}
