import test_tabs { BrowserTab, css, open_tab, wait }
import ./helpers {
  advice, cut_the_corner, figures, finish_the_darn, frame_the_body, go_to, hold, one_darn,
  price_tag, span, swipe, swipe_under_the_top_row, takings, with_top_row_cut_off,
}

with test_tabs

test "a perfect match fades the seams, earns the full price, and leads to the next remnant" {
  tab = open_tab("/")
  finish_the_darn(tab)
  wait(2s)
  expect advice(tab) == "A perfect match. The checks run unbroken from edge to edge."
  expect tab.texts(css(".ticket p")) == ["£75", "Made in 2 pieces, right on target."]
  expect tab.count(css(".seamless .rug")) == 1
  tab.click("Show the seams")
  expect tab.count(css(".seamless")) == 0
  tab.click("Next remnant")
  expect tab.has_text(css("h2"), "The Drawer") and figures(tab) == ["1", "2", "£48"]
}

test "a rug with an extra piece earns less, and can be cut again" {
  tab = open_tab("/")
  cut_the_corner(tab)
  frame_the_body(tab)
  tab.click("Cut")
  swipe_under_the_top_row(tab)
  swipe(tab, [(-3.5, 2.5), (1.5, 2.5)])
  wait(2s)
  expect tab.texts(css(".ticket p")) == ["£57", "Made in 3 pieces. In 2 it would fetch £75."]
  tab.click("Cut it again")
  expect tab.count(css(".ticket")) == 0 and span(tab, 0) == [-9, 0, 7, 5]
}

test "a rug isn't sewn until the last piece is let go, and then can't be moved" {
  tab = open_tab("/")
  cut_the_corner(tab)
  frame_the_body(tab)
  hold(tab, -3.5, 2.5)
  go_to(tab, 1.5, 2.5)
  expect tab.count(css(".ticket")) == 0
  tab.pointer_up()
  swipe(tab, [(1.5, 2.5), (4.5, 0.5)])
  expect tab.count(css(".ticket")) == 1 and tab.is_disabled("Turn") and tab.is_disabled("Cut")
  tab.click("Undo")
  expect tab.count(css(".ticket")) == 0 and span(tab, 1) == [-4, 2, 2, 2]
}

test "a slit that frees no piece costs nothing" {
  tab = open_tab("/")
  swipe(tab, [(-7.0, 0.0), (-7.0, 1.0)])
  expect figures(tab) == ["1", "2", "£75"]
  finish_the_darn(tab)
  expect tab.texts(css(".ticket p")) == ["£75", "Made in 2 pieces, right on target."]
}

test "the seams fade again on the next rug, though they were shown on the last" {
  tab = open_tab("/")
  finish_the_darn(tab)
  wait(2s)
  tab.click("Show the seams")
  tab.click("Cut it again")
  finish_the_darn(tab)
  expect tab.count(css(".seamless .rug")) == 1
}

fn with_the_darn_unpicked() -> BrowserTab {
  tab = open_tab("/")
  finish_the_darn(tab)
  tab.click("Unpick")
  tab
}

test "a needless cut can be unpicked and mended after a reload, for the full price" {
  tab = open_tab("/")
  cut_the_corner(tab)
  frame_the_body(tab)
  tab.click("Cut")
  swipe_under_the_top_row(tab)
  swipe(tab, [(-3.5, 2.5), (1.5, 2.5)])
  tab.reload()
  expect price_tag(tab) == ["£57"] and figures(tab)[0] == "3"
  tab.click("Unpick")
  swipe_under_the_top_row(tab)
  expect tab.texts(css(".ticket p")) == ["£75", "Made in 2 pieces, right on target."]
  expect takings(tab) == one_darn
}

test "unpicking shows the stitches and gives back the tools, and moves nothing" {
  tab = open_tab("/")
  finish_the_darn(tab)
  tab.reload()
  frame = tab.bounding_box(css(".frame"))
  expect not tab.is_visible("Sew it up")
  tab.click("Unpick")
  expect price_tag(tab).is_empty() and tab.count(css(".seamless")) == 0
  expect advice(tab) == "The rug is unpicked. Mend, cut or move its pieces."
  expect tab.attribute("Mend", "aria-pressed") == "true" and tab.is_enabled("Cut")
  expect span(tab, 0) == [0, 0, 5, 5] and span(tab, 1) == [1, 2, 2, 2]
  expect tab.bounding_box(css(".frame")) == frame and tab.is_disabled("Undo")
  tab.click("Sew it up")
  expect price_tag(tab) == ["£75"] and tab.count(css(".seamless .rug")) == 1
  expect tab.is_disabled("Undo") and tab.is_disabled("Cut") and not tab.is_visible("Sew it up")
}

test "a cut leaves the rug unpicked, so its new piece can be carried off" {
  tab = with_the_darn_unpicked()
  tab.click("Cut")
  swipe_under_the_top_row(tab)
  expect figures(tab)[0] == "3" and price_tag(tab).is_empty() and takings(tab) == one_darn
  swipe(tab, [(2.5, 0.5), (-5.5, 0.5)])
  expect span(tab, 1) == [-8, 0, 5, 1] and not tab.is_visible("Sew it up")
  expect advice(tab) == "5 squares are still bare." and takings(tab) == one_darn
  swipe(tab, [(-5.5, 0.5), (2.5, 0.5)])
  expect price_tag(tab) == ["£57"] and takings(tab) == one_darn
}

test "a rug that's sewn up with an extra cut is priced lower, and the shelf keeps the better one" {
  tab = with_the_darn_unpicked()
  tab.click("Cut")
  swipe_under_the_top_row(tab)
  tab.click("Sew it up")
  expect price_tag(tab) == ["£57"] and takings(tab) == one_darn
  tab.click("Unpick")
  tab.reload()
  expect price_tag(tab) == ["£57"] and takings(tab) == one_darn
}

test "Undo and Redo sew an unpicked rug, and a stroke that changes nothing doesn't" {
  tab = with_the_darn_unpicked()
  swipe_under_the_top_row(tab)
  expect price_tag(tab).is_empty()
  tab.click("Cut")
  swipe_under_the_top_row(tab)
  tab.click("Undo")
  expect price_tag(tab) == ["£75"]
  tab.click("Unpick")
  tab.click("Redo")
  expect price_tag(tab) == ["£57"]
}

test "a rug is unpicked and sewn up by keyboard, and the table has the focus after each" {
  tab = open_tab("/")
  finish_the_darn(tab)
  key = each("space", "enter")
  for step in ["tab", "tab", key] { tab.press(step) }
  expect price_tag(tab).is_empty() and tab.is_focused(css("#table"))
  expect tab.count(css("#table.busy")) == 0
  for step in ["tab", key] { tab.press(step) }
  expect price_tag(tab) == ["£75"] and tab.is_focused(css("#table"))
}

test "work on another remnant, in another tab, leaves this rug unpicked" {
  tab = with_the_darn_unpicked()
  swipe(open_tab("/?remnant=drawer"), [(-7.0, 0.0), (-7.0, 4.0)])
  expect tab.is_visible("Sew it up")
}

// No remnant in the book is known to be beatable, so this one's target is needlessly high.
fn wasteful() -> Puzzle {
  puzzle = book.remnants[0].puzzle()
  Puzzle.solved_by(with_top_row_cut_off(puzzle), puzzle.side, puzzle.sett)
    else panic("it's still a rug")
}

expect verdict(wasteful(), 2) == "Only 2 pieces. You’ve beaten the mill’s own cutter."
expect wasteful().price(2) == 101

// Page tests skip an animation to its end, so test/tag.py checks that the tag doesn't wait.
test "with less motion, the tag can be pressed as soon as the rug is sewn" {
  tab = open_tab("/")
  tab.set_reduced_motion(true)
  finish_the_darn(tab)
  expect price_tag(tab) == ["£75"]
  (mat, frame) = (tab.bounding_box(css(".mat")), tab.bounding_box(css(".frame")))
  square = frame.width / 5.0
  tab.point_at(css(".mat"), frame.x - mat.x - 6.5 * square, frame.y - mat.y + 3.8 * square)
  tab.pointer_down()
  tab.pointer_up()
  expect price_tag(tab).is_empty() and span(tab, 0) == [-9, 0, 7, 5]
}
