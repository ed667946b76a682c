import test_tabs { css, open_tab }
import ./book
import ./grid { Cell }
import ./helpers { cut_the_corner, finish_the_darn, open_save, save_of, swipe }
import ./work { Work }

with test_tabs

const peat = "#644631"
const gorse = "#e3b23c"
const cream = "#f0e5cb"

test "the shepherd's check is drawn with its own threads, and its ribs rise" {
  tab = open_tab("/")
  expected = List.filled(7, peat) + [gorse, gorse] + List.filled(7, peat) + List.filled(16, cream)
  for thread, color in expected {
    expect tab.attribute(css("#tweed-0 .weft[y='{thread}']"), "fill") == color
    expect tab.attribute(css("#tweed-0 .warp[d^='M{thread}.5 ']"), "stroke") == color
  }

  // The y axis points down, so each thread's floats are one higher than those on its left.
  expect tab.count(css("#tweed-0 .warp[d^='M0.5 -1.1V']")) == 1
  expect tab.count(css("#tweed-0 .warp[d^='M1.5 -2.1V']")) == 1
}

test "each remnant is drawn in its own cloth" {
  tab = open_tab("/?remnant=drawer")
  expect tab.attribute(css(".cloth"), "fill") == "url(#tweed-1)"
  expect tab.attribute(css("#tweed-1 .weft[y='0']"), "fill") == "#2c6a8c"
}

test "a finished rug is drawn over the frame, with a fringe of its own warp" {
  tab = open_tab("/")
  finish_the_darn(tab)
  (rug, frame) = (tab.bounding_box(css(".rug")), tab.bounding_box(css(".frame")))
  expect (rug.x - frame.x).abs() + (rug.y - frame.y).abs() + (rug.width - frame.width).abs() < 1.0
  tassels =
    [1, 4, 9, 17].map(at => tab.attribute(css(".fringe path:nth-child({at})"), "stroke") else "")
  expect tassels == [peat, gorse, cream, peat]
}

test "a rug that's made all sideways passes, and is drawn over the frame" {
  puzzle = book.remnants[0].puzzle()
  lay = Map.of(puzzle.solution.patches(), patch => {
    square = Cell { x: 4 - patch.square.y, y: patch.square.x }
    (patch.cell, Placement.putting(patch.cell, square, patch.placement.turn.next()))
  })

  tab = open_save(save_of(book.remnants[0], Work(lay)))
  (rug, frame) = (tab.bounding_box(css(".rug")), tab.bounding_box(css(".frame")))
  expect (rug.x - frame.x).abs() + (rug.y - frame.y).abs() < 1.0
}

// The solution's large piece is upright and unshifted, so a rug that was drawn from it would show.
test "the rug lies as the player laid it, on the table and on the shelf" {
  tab = open_tab("/")
  cut_the_corner(tab)

  // Each piece gets a half turn, which takes the hole to 2, 1.
  swipe(tab, [(-3.5, 2.5), (3.5, 2.5)])
  for _ in 0..2 { swipe(tab, [(-6.5, 1.5)]) }
  for _ in 0..2 { swipe(tab, [(3.5, 2.5)]) }
  swipe(tab, [(-6.5, 2.5), (2.5, 3.5)])
  laid = "translate(4 4) rotate(180 0.5 0.5)"
  expect tab.attribute(css("#table .rug path"), "transform") == laid
  tab.click("Remnants")
  expect tab.attribute(css(".shelf .rug path"), "transform") == laid
}
