import test_tabs { css, open_tab }
import ./helpers { span, swipe }

with test_tabs

test "a piece is drawn turned clockwise, and nudged to stay on the mat" {
  tab = open_tab("/?remnant=drawer")
  tab.click("Move")
  swipe(tab, [(-5.5, 0.5)])
  expect span(tab, 0, side: 4) == [-9, -1, 4, 6]
}

test "a slit is drawn where it was cut" {
  tab = open_tab("/")
  swipe(tab, [(-7.0, 0.0), (-7.0, 1.0), (-6.0, 1.0)])
  expect tab.attribute(css(".cuts"), "d") == "M2 0v1M2 1h1"
}

// A mirror image spans the same squares as the piece, but has the slit in another corner.
test "a piece is drawn face up at each turn" {
  tab = open_tab("/")
  swipe(tab, [(-8.0, 0.0), (-8.0, 1.0), (-6.0, 1.0)])
  tab.click("Move")
  swipe(tab, [(-5.5, 2.5), (-3.5, 2.5)])
  for slit in [[-6, 0, 2, 1], [-2, 0, 1, 2], [-3, 4, 2, 1], [-6, 3, 1, 2]] {
    expect span(tab, 0, part: "cuts") == slit
    swipe(tab, [(-3.5, 2.5)])
  }
}
