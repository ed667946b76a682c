import test_tabs { css, open_tab }
import ./helpers { cut_the_corner, figures, finish_the_darn, press_all }

with test_tabs

test "a finished rug ignores every key but undo and redo" {
  tab = open_tab("/")
  finish_the_darn(tab)
  press_all(tab, "r c space right space")
  expect tab.count(css(".ticket")) == 1
  tab.press("ctrl+z")
  expect tab.count(css(".ticket")) == 0
  tab.press("ctrl+shift+z")
  expect tab.count(css(".ticket")) == 1
}

test "the shortcuts work when nothing has the focus, and not behind a dialog" {
  tab = open_tab("/")
  tab.click(css("h1"))
  tab.press("n")
  expect tab.attribute("Mend", "aria-pressed") == "true"
  tab.click("How to play")
  expect tab.texts(css("figcaption strong"))
    == ["A good seam.", "The checks break.", "The weave breaks."]
  press_all(tab, "c escape")
  expect tab.count(css("dialog")) == 0 and tab.attribute("Mend", "aria-pressed") == "true"
}

test "starting over can be undone" {
  tab = open_tab("/")
  cut_the_corner(tab)
  tab.click("Start over")
  expect figures(tab)[0] == "1"
  tab.click("Undo")
  expect figures(tab)[0] == "2"
  tab.click("Redo")
  expect figures(tab)[0] == "1"
}

test "a sewn rug leaves on only the buttons that take it apart" {
  tab = open_tab("/")
  finish_the_darn(tab)
  expect tab.texts(css(".toolbar button:enabled")) == ["Undo", "Start over"]
}
