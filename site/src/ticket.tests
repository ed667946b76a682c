import test_tabs { css, open_tab, wait }
import ./grid { Cell, Edge }
import ./helpers { advice, cut_the_corner, figures, finish_the_darn, frame_the_body, span, swipe }

with test_tabs

test "a perfect match fades the seams, earns the full price, and leads to the next remnant" {
  tab = open_tab("/")
  finish_the_darn(tab)
  wait(2s)
  expect advice(tab) == "A perfect match. The checks run unbroken from edge to edge."
  expect tab.texts(css(".ticket p")) == ["£75", "Made in 2 pieces, right on target."]
  expect tab.count(css(".seamless .rug")) == 1
  tab.click("Show the seams")
  expect tab.count(css(".seamless")) == 0
  tab.click("Next remnant")
  expect tab.has_text(css("h2"), "The Drawer") and figures(tab) == ["1", "2", "£48"]
}

test "a rug with an extra piece earns less, and can be cut again" {
  tab = open_tab("/")
  cut_the_corner(tab)
  frame_the_body(tab)
  tab.click("Cut")
  swipe(tab, [(0.0, 1.0), (5.0, 1.0)])
  swipe(tab, [(-3.5, 2.5), (1.5, 2.5)])
  wait(2s)
  expect tab.texts(css(".ticket p")) == ["£57", "Made in 3 pieces. In 2 it would fetch £75."]
  tab.click("Cut it again")
  expect tab.count(css(".ticket")) == 0 and span(tab, 0) == [-9, 0, 7, 5]
}

test "a rug isn't sewn until the last piece is let go, and then can only be undone" {
  tab = open_tab("/")
  cut_the_corner(tab)
  frame_the_body(tab)
  tab.point_at(css("#table"), -3.5, 2.5)
  tab.pointer_down()
  tab.point_at(css("#table"), 1.5, 2.5)
  expect tab.count(css(".ticket")) == 0
  tab.pointer_up()
  swipe(tab, [(1.5, 2.5), (4.5, 0.5)])
  expect tab.count(css(".ticket")) == 1 and tab.is_disabled("Turn") and tab.is_disabled("Cut")
  tab.click("Undo")
  expect tab.count(css(".ticket")) == 0 and span(tab, 1) == [-4, 2, 2, 2]
}

test "a slit that frees no piece costs nothing" {
  tab = open_tab("/")
  swipe(tab, [(-7.0, 0.0), (-7.0, 1.0)])
  expect figures(tab) == ["1", "2", "£75"]
  finish_the_darn(tab)
  expect tab.texts(css(".ticket p")) == ["£75", "Made in 2 pieces, right on target."]
}

test "the seams fade again on the next rug, though they were shown on the last" {
  tab = open_tab("/")
  finish_the_darn(tab)
  wait(2s)
  tab.click("Show the seams")
  tab.click("Cut it again")
  finish_the_darn(tab)
  expect tab.count(css(".seamless .rug")) == 1
}

// No remnant in the book is known to be beatable, so this one's target is needlessly high.
fn wasteful() -> Puzzle {
  puzzle = book.remnants[0].puzzle()
  var solution = copy puzzle.solution
  for x in 0..5 {
    solution.cut(Edge.between(Cell { x, y: 0 }, Cell { x, y: 1 }))
  }

  Puzzle.solved_by(solution, puzzle.side, puzzle.sett) else panic("it's still a rug")
}

expect verdict(wasteful(), 2) == "Only 2 pieces. You’ve beaten the mill’s own cutter."
expect wasteful().price(2) == 101
