import test_tabs { BrowserTab, css, open_tab }
import ./helpers { advice, cut_the_corner, frame_the_body, path_starts, swipe }

with test_tabs

// Where each line or square of a mark begins, in order.
fn marked(tab: BrowserTab, class: Str) -> List<Text> {
  expect tab.count(css(".{class}")) == 1
  path_starts(tab, ".{class}").map(start => "{start.x} {start.y}").sorted()
}

const round_the_hole: List<Text> = ["1 2", "1 2", "1 3", "1 4", "2 2", "2 4", "3 2", "3 3"]

test "the advice leads through a first rug" {
  tab = open_tab("/")
  expect advice(tab) == "Drag along the pink chalk to cut the cloth."
  tab.click("Next hint")
  tab.click("Rub out")
  expect advice(tab) == "Drag along the lines between the checks to cut the cloth."
  swipe(tab, [(-4.0, 2.0), (-4.0, 3.0)])
  expect advice(tab) == "Cut from edge to edge, or by way of a hole, to free a piece."
  swipe(tab, [(-4.0, 3.0), (-4.0, 4.0)])
  expect advice(tab) == "Drag the cloth into the chalk square. Tap a piece to turn it."
  frame_the_body(tab)
  expect advice(tab) == "4 squares are still bare."
}

test "an overlap is hatched and counted" {
  tab = open_tab("/")
  cut_the_corner(tab)
  frame_the_body(tab)
  swipe(tab, [(-3.5, 2.5), (2.5, 1.5)])
  expect marked(tab, "overlap") == ["2 1", "2 1", "3 1", "3 1", "3 2", "3 2"]
  expect advice(tab) == "The cloth overlaps on 3 squares."
}

test "a patch that fills the hole is refused for its weave, then for its checks, and then passes" {
  tab = open_tab("/")
  cut_the_corner(tab)
  frame_the_body(tab)

  // A quarter turn about its top left cell swings the patch one square to the left.
  swipe(tab, [(-3.5, 2.5)])
  swipe(tab, [(-4.5, 2.5), (1.5, 2.5)])
  expect marked(tab, "broken-weave") == round_the_hole and marked(tab, "broken-checks").is_empty()
  expect advice(tab) == "The weave leans the wrong way across a seam. Give a piece a quarter turn."

  swipe(tab, [(1.5, 2.5)])
  swipe(tab, [(0.5, 2.5), (1.5, 2.5)])
  expect marked(tab, "broken-checks") == round_the_hole and marked(tab, "broken-weave").is_empty()
  expect advice(tab) == "The weave matches, but the checks break across a seam."
  expect tab.count(css(".ticket")) == 0

  swipe(tab, [(1.5, 2.5)])
  swipe(tab, [(1.5, 2.5)])
  swipe(tab, [(0.5, 1.5), (1.5, 2.5)])
  expect marked(tab, "stitches") == round_the_hole
  expect tab.count(css(".ticket")) == 1
}

test "pieces that touch outside the frame aren't judged" {
  tab = open_tab("/")
  cut_the_corner(tab)
  swipe(tab, [(-3.5, 2.5), (-3.5, 1.5)])
  expect marked(tab, "broken-checks").is_empty()
  expect advice(tab) == "Drag the cloth into the chalk square. Tap a piece to turn it."
}
