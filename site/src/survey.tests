import test_tabs { css, open_tab }
import ./book
import ./grid { Turn }
import ./helpers {
  Toss, advice, cut_the_corner, frame_the_body, hold, lay_the_strip_and_patch, patterned, swipe,
  tossed,
}

// Tries every way that an uncut cloth could lie, and goes by the eye alone.
fn cloth_that_shows(laid: [Patch], sett: Sett) -> Placement? {
  if laid.is_empty() or Set.of(laid.map(patch => patch.square)).size < laid.size { return none }
  shifts = Area.of_size(sett.repeat(), sett.repeat()).cells()
  Turn.all
    .flat_map(turn => shifts.map(shift => Placement { turn, shift }))
    .first_where(
      cloth => laid.all(
        patch => sett.look(patch.cell, patch.placement.turn)
          == sett.look(cloth.cell_at(patch.square), cloth.turn)
      )
    )
}

test "laid cloth agrees just when one uncut cloth could show it" (which: u8, tosses: List<Toss>) {
  puzzle = book.remnants[Int(which) % book.remnants.size].puzzle()
  for count in 0..=min(tosses.size, 4) {
    work = tossed(puzzle, tosses[..count])
    survey = Survey.of(puzzle, work)
    laid =
      work.patches().filter(it => 0 <= it.square.x < puzzle.side and 0 <= it.square.y < puzzle.side)
    cloth = cloth_that_shows(laid, puzzle.sett)
    expect survey.laid == laid and (survey.pattern is none) == (cloth is none)
    if (survey.pattern, cloth) is (some(a), some(b)) { expect puzzle.sett.judge(a, b) == :perfect }
  }
}

test "an empty square shows no pattern, and the hole in a laid remnant does" with test_tabs {
  tab = open_tab("/")
  expect patterned(tab) == 0
  tab.click("Move")
  frame_the_body(tab)
  expect tab.attribute(css(".needed path"), "d")
    == "M1 2h1v1h-1zM2 2h1v1h-1zM1 3h1v1h-1zM2 3h1v1h-1z"
  expect tab.attribute(css(".needed path"), "transform") == "translate(0 0) rotate(0 0.5 0.5)"
}

test "pieces that don't touch have to share a pattern too" with test_tabs {
  tab = open_tab("/")
  lay_the_strip_and_patch(tab)
  for mark in ["stitches", "broken-checks", "broken-weave"] {
    expect tab.attribute(css(".{mark}"), "d") == ""
  }

  expect patterned(tab) == 0 and advice(tab) == "The pieces in the square don’t share one pattern."
  swipe(tab, [(2.5, 2.5), (1.5, 2.5)])
  expect patterned(tab) == 16 and advice(tab) == "16 squares are still bare."
}

test "a piece that's being carried isn't laid" with test_tabs {
  tab = open_tab("/")
  lay_the_strip_and_patch(tab)
  hold(tab, 2.5, 2.5)
  expect patterned(tab) == 20 and advice(tab) == "16 squares are still bare."
  tab.press("escape")
  expect patterned(tab) == 0
}

test "an overlap hides the pattern only if it's in the square" with test_tabs {
  tab = open_tab("/")
  cut_the_corner(tab)
  swipe(tab, [(-8.5, 0.5), (-1.5, 0.5)])
  swipe(tab, [(-3.5, 2.5), (-2.5, 0.5)])
  expect patterned(tab) == 12 and advice(tab) == "The cloth overlaps on 2 squares."
  swipe(tab, [(-2.5, 0.5), (1.5, 0.5)])
  expect patterned(tab) == 0 and advice(tab) == "The cloth overlaps on 4 squares."
}
