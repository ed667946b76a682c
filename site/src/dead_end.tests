import test_tabs { open_tab }
import ./book
import ./grid { Area }
import ./helpers { Toss, advice, frame_the_body, patterned, swipe, tossed }

// The textbook way to match cells with squares, which goes by the seams and takes choices back.
fn can_be_matched(survey: Survey, sett: Sett, pattern: Placement) -> Bool {
  suits = survey.loose.map(
    cell => survey.bare.filter(
      square => Turn.all.any(
        turn => sett.judge(pattern, Placement.putting(cell, square, turn)) == :perfect
      )
    )
  )

  var holders = Map<Cell, Int>()
  for cell in 0..suits.size {
    var tried = Set<Cell>()
    if not find_room(cell, suits, edit holders, edit tried) { return false }
  }

  holders.size == survey.bare.size
}

fn find_room(
  cell: Int,
  suits: [List<Cell>],
  edit holders: Map<Cell, Int>,
  edit tried: Set<Cell>,
) -> Bool {
  for square in suits[cell] {
    if tried.has(square) { continue }
    tried.add(square)
    if holders.get(square) is some(holder)
        and not find_room(holder, suits, edit holders, edit tried) {
      continue
    }

    holders[square] = cell
    return true
  }

  false
}

// These are all the patterns that there are, since each repeats.
test "the whole remnant is a dead end, at any turn and step, just when no matching finishes it" {
  set_time_limit(120s)
  puzzle = book.remnants[each(0..book.remnants.size)].puzzle()
  middle = Area.around(puzzle.cells()).middle()
  for turn in Turn.all {
    for step in Area.of_size(puzzle.sett.repeat(), puzzle.sett.repeat()).cells() {
      placement = Placement.putting(middle, step.plus(Cell { x: 1, y: 1 }), turn)
      survey = Survey.of(puzzle, puzzle.uncut(placement))
      expect is_dead_end(survey) == not can_be_matched(survey, puzzle.sett, placement)
    }
  }
}

test "scraps that agree are a dead end just when no matching finishes them" (
  which: u8,
  first: Toss,
  second: Toss?,
) {
  puzzle = book.remnants[Int(which) % book.remnants.size].puzzle()
  survey = Survey.of(puzzle, tossed(puzzle, [first, second else first]))
  expect is_dead_end(survey)
    == (survey.pattern is some(pattern) and not can_be_matched(survey, puzzle.sett, pattern))
}

test "the Peat Stack's best fit is a dead end, and one square to the left isn't" with test_tabs {
  tab = open_tab("/?remnant=peat")
  tab.click("Move")
  frame_the_body(tab)
  for tool in ["Cut", "Mend", "Move"] {
    tab.click(tool)
    expect patterned(tab) == 4
    expect advice(tab)
      == "A dead end. With Move, drag a bare square to shift the cloth. It may need turning."
  }

  swipe(tab, [(1.5, 1.5), (0.5, 1.5)])
  expect patterned(tab) == 7 and advice(tab) == "7 squares are still bare."
}
