import test_tabs { css, open_tab }
import ./helpers { cut_the_corner, figures, go_to, span, swipe }

with test_tabs

test "the page opens on the first remnant, in one piece" {
  tab = open_tab("/")
  expect tab.has_text(css("h2"), "A Plain Darn")
  expect figures(tab) == ["1", "2", "£75"]
  expect tab.title() == "A Plain Darn · Recut the Checked Tweed"
  expect span(tab, 0) == [-9, 0, 7, 5]
  for label in ["Turn", "Undo", "Redo", "Start over"] { expect tab.is_disabled(label) }
}

test "each extra piece lowers the price, and mending brings it back" {
  tab = open_tab("/")
  cut_the_corner(tab)
  tab.click("Cut")
  swipe(tab, [(-9.0, 1.0), (-4.0, 1.0)])
  expect figures(tab) == ["3", "2", "£57"]
  tab.click("Mend")
  swipe(tab, [(-9.0, 1.0), (-4.0, 1.0)])
  expect figures(tab) == ["2", "2", "£75"]
}

test "starting over can be undone" {
  tab = open_tab("/")
  cut_the_corner(tab)
  tab.click("Start over")
  expect figures(tab)[0] == "1"
  tab.click("Undo")
  expect figures(tab)[0] == "2"
  tab.click("Redo")
  expect figures(tab)[0] == "1"
}

test "a dot shows where a cut would start" {
  tab = open_tab("/")
  go_to(tab, -6.3, 0.8)
  expect (tab.attribute(css(".hovered"), "cx"), tab.attribute(css(".hovered"), "cy")) == ("-6", "1")
  tab.press("m")
  expect tab.count(css(".hovered")) == 0
}

test "nothing that's clicked or pressed at random breaks the page" {
  set_time_limit(120s)
  open_tab("/").run_random_steps(60)
}

test "a piece is drawn turned clockwise, and nudged to stay on the mat" {
  tab = open_tab("/?remnant=drawer")
  tab.click("Move")
  swipe(tab, [(-5.5, 0.5)])
  expect span(tab, 0, side: 4) == [-9, -1, 4, 6]
}

test "a slit is drawn where it was cut" {
  tab = open_tab("/")
  swipe(tab, [(-7.0, 0.0), (-7.0, 1.0), (-6.0, 1.0)])
  expect tab.attribute(css(".cuts"), "d") == "M2 0v1M2 1h1"
}

// A mirror image spans the same squares as the piece, but has the slit in another corner.
test "a piece is drawn face up at each turn" {
  tab = open_tab("/")
  swipe(tab, [(-8.0, 0.0), (-8.0, 1.0), (-6.0, 1.0)])
  tab.click("Move")
  swipe(tab, [(-5.5, 2.5), (-3.5, 2.5)])
  for slit in [[-6, 0, 2, 1], [-2, 0, 1, 2], [-3, 4, 2, 1], [-6, 3, 1, 2]] {
    expect span(tab, 0, part: "cuts") == slit
    swipe(tab, [(-3.5, 2.5)])
  }
}
