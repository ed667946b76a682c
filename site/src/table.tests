import test_tabs { css, open_tab }
import ./helpers { figures, finish_the_darn, go_to, press_all, price_tag, span }

with test_tabs

// The cursor starts at the remnant's top left corner, and this takes it to the spare corner's.
const to_the_corner = "right right right right right down down"

test "a whole rug can be made with the keyboard alone" {
  tab = open_tab("/")
  press_all(tab, "{to_the_corner} space down down space")
  expect figures(tab)[0] == "2"
  press_all(tab, "up up space right right right right right space")
  press_all(tab, "left ".repeat(10) + "space " + "right ".repeat(9) + "enter")
  expect price_tag(tab) == ["£75"]
}

test "Escape gives up a cut, and so does leaving the table" {
  tab = open_tab("/")
  press_all(tab, "{to_the_corner} space down down")
  expect tab.attribute(css(".trace"), "d") == "M-4 2v1M-4 3v1"
  tab.press("escape")
  expect tab.attribute(css(".trace"), "d") == ""
  press_all(tab, "space up up tab")
  expect tab.attribute(css(".trace"), "d") == "" and figures(tab)[0] == "1"
}

test "the keyboard can't carry a piece out of a finished rug" {
  tab = open_tab("/")
  finish_the_darn(tab)
  press_all(tab, "right ".repeat(9) + "space left space")
  expect span(tab, 0) == [0, 0, 5, 5] and tab.count(css(".ticket")) == 1
}

test "a dot shows where a cut would start" {
  tab = open_tab("/")
  go_to(tab, -6.3, 0.8)
  expect (tab.attribute(css(".hovered"), "cx"), tab.attribute(css(".hovered"), "cy")) == ("-6", "1")
  tab.press("m")
  expect tab.count(css(".hovered")) == 0
}
