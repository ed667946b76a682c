import test_tabs { css, open_tab }
import ./helpers { cursor_shown, figures, press_all, price_tag, swipe }

with test_tabs

// The cursor starts at the remnant's top left corner, and this takes it to the spare corner's.
const to_the_corner = "right right right right right down down"

test "a whole rug can be made with the keyboard alone" {
  tab = open_tab("/")
  press_all(tab, "{to_the_corner} space down down space")
  expect figures(tab)[0] == "2"
  press_all(tab, "up up space right right right right right space")
  press_all(tab, "left ".repeat(10) + "space " + "right ".repeat(9) + "enter")
  expect price_tag(tab) == ["£75"]
}

test "Escape gives up a cut, and so does leaving the table" {
  tab = open_tab("/")
  press_all(tab, "{to_the_corner} space down down")
  expect tab.attribute(css(".trace"), "d") == "M-4 2v1M-4 3v1"
  tab.press("escape")
  expect tab.attribute(css(".trace"), "d") == ""
  press_all(tab, "space up up tab")
  expect tab.attribute(css(".trace"), "d") == "" and figures(tab)[0] == "1"
}

test "the cursor keeps to the mat, by its corners for Cut and by its squares for Move" {
  tab = open_tab("/")
  expect tab.count(css(".cursor")) == 0
  press_all(tab, "down ".repeat(8))
  expect cursor_shown(tab) == "-9, 6"
  tab.press("m")
  expect cursor_shown(tab) == "-8.5, 5.5"
  swipe(tab, [(5.5, 0.5)])
  expect tab.count(css(".cursor")) == 0
}

test "Space takes hold only once, however long it's held down" {
  tab = open_tab("/")
  tab.key_down("space")
  tab.key_repeat("space")
  expect tab.count(css("#table.busy")) == 1 and cursor_shown(tab) == "-9, 0"
}
