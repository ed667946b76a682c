import test_tabs { css, open_tab }
import ./helpers { press_all, promise, span, swipe }

with test_tabs

test "a click on Undo only gives up a drag that the keyboard holds" {
  tab = open_tab("/?remnant=friend")
  tab.press("m")
  swipe(tab, [(-9.5, 0.5), (0.5, 0.5)])
  press_all(tab, "f m " + "right ".repeat(11) + "down space left")
  tab.click("Undo")
  expect span(tab, 0, side: 6) == [0, 0, 8, 6] and tab.count(css(".picked, .place")) == 2
  expect promise(tab) == "From here it can be made in 3 pieces, for £83."
  tab.click("Undo")
  expect span(tab, 0, side: 6) == [-10, 0, 8, 6]
}

test "a click on Turn turns a piece where the keyboard holds it, and the drag goes on" {
  tab = open_tab("/")
  press_all(tab, "m space right right right right")
  tab.click("Turn")
  expect span(tab, 0) == [-9, -1, 5, 7]
  tab.press("right")
  expect span(tab, 0) == [-8, -1, 5, 7]
  tab.press("escape")
  expect span(tab, 0) == [-9, 0, 7, 5] and tab.is_disabled("Undo")
}
