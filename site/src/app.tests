import test_tabs { css, open_tab }
import ./helpers {
  advice, cut_the_corner, figures, frame_the_body, one_darn, path, span, swipe, takings, tool,
}

with test_tabs

test "the page opens on the first remnant, in one piece" {
  tab = open_tab("/")
  expect tab.has_text(css("h2"), "A Plain Darn")
  expect figures(tab) == ["1", "2", "£75"]
  expect tab.title() == "A Plain Darn · Recut the Checked Tweed"
  expect span(tab, 0) == [-9, 0, 7, 5]
  for label in ["Turn", "Undo", "Redo", "Start over"] { expect tab.is_disabled(label) }
}

test "the first rug in README.md is made just as it says" {
  tab = open_tab("/")
  expect tool(tab) == ["Cut"] and path(tab, ".piece .chalk .dashes") == "M5 2v1M5 3v1"
  cut_the_corner(tab)
  expect figures(tab)[0] == "2" and tool(tab) == ["Move"]
  frame_the_body(tab)
  expect advice(tab) == "4 squares are still bare."
  swipe(tab, [(-3.5, 2.5), (1.5, 2.5)])
  expect tab.texts(css(".ticket p")) == ["£75", "Made in 2 pieces, right on target."]
  tab.click("Next remnant")
  expect tab.has_text(css("h2"), "The Drawer") and takings(tab) == one_darn
}

test "nothing that's clicked or pressed at random breaks the page" {
  set_time_limit(120s)
  open_tab("/").run_random_steps(60)
}
