import test_tabs { open_tab }
import ./helpers { cut_the_corner, figures, swipe }

with test_tabs

test "each extra piece lowers the price, and mending brings it back" {
  tab = open_tab("/")
  cut_the_corner(tab)
  tab.click("Cut")
  swipe(tab, [(-9.0, 1.0), (-4.0, 1.0)])
  expect figures(tab) == ["3", "2", "£57"]
  tab.click("Mend")
  swipe(tab, [(-9.0, 1.0), (-4.0, 1.0)])
  expect figures(tab) == ["2", "2", "£75"]
}
