import random
import test_tabs { BrowserTab, css, open_tab }
import ./bench { Bench }
import ./book
import ./grid { Cell }
import ./hand { drag_between, snip }
import ./helpers { figures, frame_the_body, path, path_parts, span, swipe, tool }
import ./point { Point }

fn chalked(tab: BrowserTab, within: Str) -> Text { path(tab, "{within} > .chalk .dashes") }

test "each hint chalks more, and a cut that's made loses its chalk" with test_tabs {
  tab = open_tab("/?remnant=drawer")
  expect chalked(tab, ".piece g") == ""
  tab.click("Hint")
  expect chalked(tab, ".piece g") == "M3 1h1"
    and tab.is_visible("The chalk shows half of the cutting.")
  tab.click("Next hint")
  expect chalked(tab, ".piece g") == "M3 1h1M3 3h1" and chalked(tab, ".layout") == ""
  tab.click("Next hint")
  expect Set.of(path_parts(tab, ".layout > .chalk .dashes"))
    == Set.of(["1 1h1", "2 1h1", "3 1h1", "1 1v1", "1 2v1", "1 3h1", "2 3h1", "3 3h1"])
  swipe(tab, [(-5.0, 1.0), (-4.0, 1.0)])
  expect chalked(tab, ".piece g") == "M3 3h1"
  tab.click("Rub out")
  expect tab.count(css(".chalk")) == 0
  tab.click("Hint")
  expect tab.is_visible("You’ve made every cut that was chalked.")
}

test "a newcomer's first cut is chalked over the frame's line, while it lies along it"
    with test_tabs {
  tab = open_tab("/")
  tab.click("Move")
  expect chalked(tab, ".hinted g") == ""
  frame_the_body(tab)
  expect chalked(tab, ".hinted g") == "M5 2v1M5 3v1"
  tab.click("Cut")
  swipe(tab, [(5.0, 2.0), (5.0, 3.0)])
  expect chalked(tab, ".hinted g") == "M5 3v1"
}

test "chalk on the frame's line doesn't show through a piece that lies across it" with test_tabs {
  tab = open_tab("/")
  swipe(tab, [(-9.0, 1.0), (-4.0, 1.0)])
  swipe(tab, [(-8.5, 1.5), (0.5, 1.5)])
  swipe(tab, [(-8.5, 0.5), (2.5, 2.5)])
  expect chalked(tab, ".hinted g") == "M5 3v1"
}

fn with_the_lairds_cutting_chalked() -> BrowserTab {
  tab = open_tab("/?remnant=laird")
  tab.click("Hint")
  tab.click("Next hint")
  tab
}

test "the shears stay in hand until the last of the chalk is cut" with test_tabs {
  tab = with_the_lairds_cutting_chalked()
  swipe(tab, [(-7.0, 1.0), (-7.0, 2.0)])
  swipe(tab, [(-8.0, 4.0), (-8.0, 5.0), (-11.0, 5.0)])
  expect figures(tab)[0] == "2" and tool(tab) == ["Cut"]
  swipe(tab, [(-7.0, 4.0), (-7.0, 5.0), (-4.0, 5.0), (-4.0, 3.0), (-3.0, 3.0)])
  expect figures(tab)[0] == "3" and tool(tab) == ["Move"]
  expect [0, 1, 2].map(piece => span(tab, piece, side: 8))
    == [[-11, 3, 8, 5], [-7, 0, 5, 5], [-12, 0, 5, 5]]
}

test "a piece that's cut off away from the chalk is ready to be moved" with test_tabs {
  tab = with_the_lairds_cutting_chalked()
  swipe(tab, [(-11.0, 7.0), (-3.0, 7.0)])
  expect figures(tab)[0] == "2" and tool(tab) == ["Move"]
}

// Each piece is taken by a cell that no other piece is lying on, as a player would have to.
fn lay_as_solved(edit bench: Bench, piece: [Cell]) {
  wanted = copy bench.puzzle.solution.lay[piece[0]]
  patches = bench.work.patches()
  cell = piece.first_where(
    cell => patches.count(patch => patch.square == bench.work.square_of(cell)) == 1
  ) else panic("it's buried")
  pressed = bench.work.square_of(cell)
  bench.press(Point.middle_of(pressed))
  while bench.work.lay[cell].turn != wanted.turn { bench.turn() }
  way = wanted.square_of(cell).minus(bench.work.square_of(cell))
  bench.drag(Point.middle_of(pressed.plus(way)))
  bench.release()
}

test "a hand that follows the chalk, in any order, makes every rug in its target number of pieces" {
  var rng = random.new(each(1, 2, 3))
  for remnant in book.remnants {
    var bench = Bench(remnant.puzzle())
    bench.show_hint(:all_cuts)
    var cuts = bench.chalked_cuts()
    rng.shuffle(edit cuts)
    for cut in cuts {
      expect bench.tool == :cut
      snip(edit bench, cut)
    }

    expect bench.tool == :move
    for piece in bench.work.pieces() { lay_as_solved(edit bench, piece) }
    expect bench.puzzle.inspect(bench.work).is_perfect()
    expect bench.work.pieces().size == bench.puzzle.target
  }
}

// Each stroke starts on a line of the solution, and may run on past it, over cloth, cuts or holes.
test "a freed piece brings the hand, unless only chalk was cut and more is left" (
  which: u8,
  hint: Hint,
  strokes: List<(u8, u8)>,
) {
  var bench = Bench(book.remnants[Int(which) % book.remnants.size].puzzle())
  bench.show_hint(hint)
  (lines, chalk) = (bench.puzzle.solution.cuts.keys(), hint.cuts(bench.puzzle))
  for (place, extra) in strokes {
    before = copy bench.work
    line = lines[Int(place) % lines.size]
    start = before.square_of(line.second)
    length = 1 + Int(extra) % 4
    way = if line.is_level() { Cell { x: length, y: 0 } } else { Cell { x: 0, y: length } }
    bench.choose_tool(:cut)
    drag_between(edit bench, Point.at(start), Point.at(start.plus(way)))

    has_freed = bench.work.pieces().size > before.pieces().size
    has_strayed = bench.work.cuts.any(cut => not before.cuts.has(cut) and not chalk.has(cut))
    is_done = chalk.all(cut => bench.work.cuts.has(cut))
    expect (bench.tool == :move) == (has_freed and (has_strayed or is_done))
  }
}
