import random
import test_tabs { BrowserTab, css, open_tab, wait }
import ./helpers {
  advice, cut_the_corner, figures, finish_the_darn, go_to, hold, press_all, price_tag, span, swipe,
}

with test_tabs

// The cursor starts at the remnant's top left corner, and this takes it to the spare corner's.
const to_the_corner = "right right right right right down down"

test "a whole rug can be made with the keyboard alone" {
  tab = open_tab("/")
  press_all(tab, "{to_the_corner} space down down space")
  expect figures(tab)[0] == "2"
  press_all(tab, "up up space right right right right right space")
  press_all(tab, "left ".repeat(10) + "space " + "right ".repeat(9) + "enter")
  expect price_tag(tab) == ["£75"]
}

test "Escape gives up a cut, and so does leaving the table" {
  tab = open_tab("/")
  press_all(tab, "{to_the_corner} space down down")
  expect tab.attribute(css(".trace"), "d") == "M-4 2v1M-4 3v1"
  tab.press("escape")
  expect tab.attribute(css(".trace"), "d") == ""
  press_all(tab, "space up up tab")
  expect tab.attribute(css(".trace"), "d") == "" and figures(tab)[0] == "1"
}

test "Space puts a piece down without turning it" {
  tab = open_tab("/")
  press_all(tab, "m space space")
  expect tab.is_disabled("Undo") and tab.is_enabled("Turn")
}

test "a piece can be turned while it's carried, and Escape takes all of that back" {
  tab = open_tab("/")
  tab.press("m")
  hold(tab, -6.5, 1.5)
  tab.press("r")
  expect span(tab, 0)[2..] == [5, 7]
  tab.press("escape")
  tab.pointer_up()
  expect span(tab, 0) == [-9, 0, 7, 5] and tab.is_disabled("Undo")
}

test "a finished rug ignores every key but undo and redo" {
  tab = open_tab("/")
  finish_the_darn(tab)
  press_all(tab, "r c space right space")
  expect tab.count(css(".ticket")) == 1
  tab.press("ctrl+z")
  expect tab.count(css(".ticket")) == 0
  tab.press("ctrl+shift+z")
  expect tab.count(css(".ticket")) == 1
}

test "the shortcuts work when nothing has the focus, and not behind a dialog" {
  tab = open_tab("/")
  tab.click(css("h1"))
  tab.press("n")
  expect tab.attribute("Mend", "aria-pressed") == "true"
  tab.click("How to play")
  expect tab.texts(css("figcaption strong"))
    == ["A good seam.", "The checks break.", "The weave breaks."]
  press_all(tab, "c escape")
  expect tab.count(css("dialog")) == 0 and tab.attribute("Mend", "aria-pressed") == "true"
}

test "the keyboard can't carry a piece out of a finished rug" {
  tab = open_tab("/")
  finish_the_darn(tab)
  press_all(tab, "right ".repeat(9) + "space left space")
  expect span(tab, 0) == [0, 0, 5, 5] and tab.count(css(".ticket")) == 1
}

test "a rug that's turned into the square at the mat's edge stays there when it's let go" {
  tab = open_tab("/")
  cut_the_corner(tab)
  swipe(tab, [(-8.5, 0.5), (0.5, 1.5)])
  swipe(tab, [(-3.5, 2.5), (1.5, 3.5)])
  press_all(tab, "right ".repeat(9) + "space left r r r")
  expect span(tab, 0) == [0, 0, 5, 5] and advice(tab).starts_with("A perfect match.")
  tab.press("space")
  wait(2s)
  expect span(tab, 0) == [0, 0, 5, 5] and price_tag(tab) == ["£75"]
}

test "the arrows go on from where turns have slid a piece" {
  tab = open_tab("/")
  press_all(tab, "m space r r r r")
  expect span(tab, 0) == [-4, 1, 7, 5]
  press_all(tab, "left left space")
  expect span(tab, 0) == [-6, 1, 7, 5]
  tab.click("Undo")
  expect span(tab, 0) == [-9, 0, 7, 5]
}

test "so does the mouse" {
  tab = open_tab("/")
  tab.press("m")
  hold(tab, -8.5, 0.5)
  press_all(tab, "r r r r")
  expect span(tab, 0) == [-4, 1, 7, 5]
  go_to(tab, -8.48, 0.5)
  expect span(tab, 0) == [-4, 1, 7, 5]
  go_to(tab, -7.5, 0.5)
  tab.pointer_up()
  expect span(tab, 0) == [-3, 1, 7, 5]
}

table Arrow | x: Int | y: Int {
  left      | -1     | 0
  right     | 1      | 0
  up        | 0      | -1
  down      | 0      | 1
}

// The Darn's mat runs from -10, -1 to 7, 6. Runs of one arrow push the cloth against its edges.
test "once the keys have turned cloth, an arrow moves it a square if there's room, and Space none" {
  set_time_limit(120s)
  var rng = random.new(each(1, 2, 3))
  tab = open_tab("/")
  if each("one piece", "a shift") == "a shift" {
    cut_the_corner(tab)
    swipe(tab, [(-3.5, 2.5), (3.5, 0.5)])
    press_all(tab, "right ".repeat(9) + "down ".repeat(4))
  }

  piece = tab.count(css(".piece")) - 1
  press_all(tab, "m space " + "{Arrow.all[rng.below(4)].name} ".repeat(6))
  for round in 0..6 {
    if round == 0 or rng.below(2) == 0 { tab.press("r") }
    arrow = Arrow.all[rng.below(4)]
    var wanted = span(tab, piece)
    for _ in 0..=rng.below(6) {
      tab.press(arrow.name)
      wanted[0] = (wanted[0] + arrow.x).clamp(-10, 7 - wanted[2])
      wanted[1] = (wanted[1] + arrow.y).clamp(-1, 6 - wanted[3])
      expect span(tab, piece) == wanted
    }
  }

  tab.press("r")
  shown = span(tab, piece)
  tab.press("space")
  expect span(tab, piece) == shown and tab.count(css("#table.busy")) == 0
}
