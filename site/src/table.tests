import test_tabs { css, open_tab }
import ./helpers { finish_the_darn, go_to, press_all, span }

with test_tabs

test "the keyboard can't carry a piece out of a finished rug" {
  tab = open_tab("/")
  finish_the_darn(tab)
  press_all(tab, "right ".repeat(9) + "space left space")
  expect span(tab, 0) == [0, 0, 5, 5] and tab.count(css(".ticket")) == 1
}

test "a dot shows where a cut would start" {
  tab = open_tab("/")
  go_to(tab, -6.3, 0.8)
  expect (tab.attribute(css(".hovered"), "cx"), tab.attribute(css(".hovered"), "cy")) == ("-6", "1")
  tab.press("m")
  expect tab.count(css(".hovered")) == 0
}
