import test_tabs { BrowserTab, css, open_tab }
import ./bench { Bench }
import ./book
import ./grid { Cell }
import ./helpers { figures, span, swipe }
import ./point { Point }

fn chalked(tab: BrowserTab, within: Str) -> Text {
  target = css("{within} > .chalk .dashes")
  if tab.count(target) == 0 { "" } else { tab.attribute(target, "d") else "" }
}

test "each hint chalks more, and a cut that's made loses its chalk" with test_tabs {
  tab = open_tab("/?remnant=drawer")
  expect chalked(tab, ".piece g") == ""
  tab.click("Hint")
  expect chalked(tab, ".piece g") == "M3 1h1"
    and tab.is_visible("The chalk shows half of the cutting.")
  tab.click("Next hint")
  expect chalked(tab, ".piece g") == "M3 1h1M3 3h1" and chalked(tab, ".layout") == ""
  tab.click("Next hint")
  expect Set.of(chalked(tab, ".layout").split('M').list()[1..])
    == Set.of(["1 1h1", "2 1h1", "3 1h1", "1 1v1", "1 2v1", "1 3h1", "2 3h1", "3 3h1"])
  swipe(tab, [(-5.0, 1.0), (-4.0, 1.0)])
  expect chalked(tab, ".piece g") == "M3 3h1"
  tab.click("Rub out")
  expect tab.count(css(".chalk")) == 0
  tab.click("Hint")
  expect tab.is_visible("You’ve made every cut that was chalked.")
}

fn with_the_lairds_cutting_chalked() -> BrowserTab {
  tab = open_tab("/?remnant=laird")
  tab.click("Hint")
  tab.click("Next hint")
  tab
}

fn tool(tab: BrowserTab) -> List<Text> { tab.texts(css(".tools [aria-pressed=true]")) }

test "the shears stay in hand until the last of the chalk is cut" with test_tabs {
  tab = with_the_lairds_cutting_chalked()
  swipe(tab, [(-7.0, 1.0), (-7.0, 2.0)])
  swipe(tab, [(-8.0, 4.0), (-8.0, 5.0), (-11.0, 5.0)])
  expect figures(tab)[0] == "2" and tool(tab) == ["Cut"]
  swipe(tab, [(-7.0, 4.0), (-7.0, 5.0), (-4.0, 5.0), (-4.0, 3.0), (-3.0, 3.0)])
  expect figures(tab)[0] == "3" and tool(tab) == ["Move"]
  expect [0, 1, 2].map(piece => span(tab, piece, side: 8))
    == [[-11, 3, 8, 5], [-7, 0, 5, 5], [-12, 0, 5, 5]]
}

test "a piece that's cut off away from the chalk is ready to be moved" with test_tabs {
  tab = with_the_lairds_cutting_chalked()
  swipe(tab, [(-11.0, 7.0), (-3.0, 7.0)])
  expect figures(tab)[0] == "2" and tool(tab) == ["Move"]
}

fn drag_between(edit bench: Bench, from: Point, to: Point) {
  bench.press(from)
  bench.drag(to)
  bench.release()
}

// Each piece is taken by a cell that no other piece is lying on, as a player would have to.
fn lay_as_solved(edit bench: Bench, piece: [Cell]) {
  wanted = copy bench.puzzle.solution.lay[piece[0]]
  patches = bench.work.patches()
  cell = piece.first_where(
    cell => patches.count(patch => patch.square == bench.work.square_of(cell)) == 1
  ) else panic("it's buried")
  bench.press(Point.middle_of(bench.work.square_of(cell)))
  while bench.work.lay[cell].turn != wanted.turn { bench.turn() }
  bench.drag(Point.middle_of(wanted.square_of(cell)))
  bench.release()
}

test "a hand that follows the chalk makes every rug in its target number of pieces" {
  for remnant in book.remnants {
    var bench = Bench(remnant.puzzle())
    for cut in Hint.all_cuts.cuts(bench.puzzle) {
      start = bench.work.square_of(cut.second)
      bench.choose_tool(:cut)
      drag_between(
        edit bench,
        Point.at(start),
        Point.at(if cut.is_level() { start.right() } else { start.below() }),
      )
    }

    bench.choose_tool(:move)
    for piece in bench.work.pieces() { lay_as_solved(edit bench, piece) }
    expect bench.puzzle.inspect(bench.work).is_perfect()
    expect bench.work.pieces().size == bench.puzzle.target
  }
}
