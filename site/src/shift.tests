// Shifting all of the laid cloth at once. drag.tests compares a shift with a plain model.
import test_tabs { BrowserTab, css, open_tab, wait }
import ./helpers {
  advice, caption, cut_the_corner, figures, frame_the_body, go_to, hold, lay_the_strip_and_patch,
  patterned, press_all, price_tag, span, swipe, tap_turn_with_a_second_finger,
}

with test_tabs

fn spans(tab: BrowserTab, side: Int = 5) -> List<List<Int>> {
  List.filled_by(tab.count(css(".piece")), piece => span(tab, piece, side: side))
}

test "both halves of the Peat Stack are shifted out of a dead end, in one step" {
  tab = open_tab("/?remnant=peat")
  tab.click("Move")
  frame_the_body(tab)
  tab.click("Cut")
  swipe(tab, [(0.0, 4.0), (6.0, 4.0)])
  expect figures(tab)[0] == "2" and advice(tab).contains("dead end") and tab.is_enabled("Turn")
  stuck = spans(tab, side: 6)
  shifted = stuck.map(span => [span[0] - 1] + span[1..])
  swipe(tab, [(4.5, 0.5), (3.5, 0.5)])
  expect spans(tab, side: 6) == shifted and advice(tab) == "7 squares are still bare."
  expect tab.is_enabled("From here") and tab.is_disabled("Turn") and tab.count(css(".chosen")) == 0
  tab.click("Undo")
  expect spans(tab, side: 6) == stuck and advice(tab).contains("dead end")
  tab.click("Redo")
  expect spans(tab, side: 6) == shifted
  tab.reload()
  expect spans(tab, side: 6) == shifted
}

fn with_the_darn_too_far_left() -> BrowserTab {
  tab = open_tab("/")
  cut_the_corner(tab)
  swipe(tab, [(-8.5, 0.5), (-0.5, 0.5)])
  swipe(tab, [(-3.5, 2.5), (0.5, 2.5)])
  tab
}

test "a rug that's shifted into the square is sewn when it's let go" {
  tab = with_the_darn_too_far_left()
  hold(tab, 4.5, 2.5)
  go_to(tab, 5.5, 2.5)
  expect tab.count(css(".ticket")) == 0 and tab.count(css(".chosen")) == 2
  tab.pointer_up()
  expect price_tag(tab) == ["£75"]
}

test "a finger shifts the cloth, unless the touch is interrupted" {
  tab = with_the_darn_too_far_left()
  tab.finger_down(css("#table"), 4.5, 2.5)
  tab.finger_move(css("#table"), 5.5, 2.5)
  expect spans(tab) == [[0, 0, 5, 5], [1, 2, 2, 2]]
  tab.cancel_touch()
  expect spans(tab) == [[-1, 0, 5, 5], [0, 2, 2, 2]]
  tab.finger_down(css("#table"), 4.5, 2.5)
  tab.finger_move(css("#table"), 5.5, 2.5)
  tab.finger_up()
  expect price_tag(tab) == ["£75"]
}

test "a piece with no cell in the square stays, and is overlapped" {
  tab = open_tab("/")
  tab.click("Move")
  frame_the_body(tab)
  tab.click("Cut")
  swipe(tab, [(5.0, 2.0), (5.0, 4.0)])
  swipe(tab, [(1.5, 2.5), (2.5, 2.5)])
  expect spans(tab) == [[1, 0, 5, 5], [5, 2, 2, 2]]
  expect advice(tab) == "The cloth overlaps on 2 squares."
}

// The third piece is at home, and the strip and the patch are in step.
const laid_out: List<List<Int>> = [[-9, 1, 5, 4], [0, 0, 5, 1], [1, 2, 2, 2]]

fn with_the_strip_and_patch() -> BrowserTab {
  tab = open_tab("/")
  lay_the_strip_and_patch(tab, patch_x: 1.5)
  expect spans(tab) == laid_out
  tab
}

test "R turns the carried pieces together, about the square that's held" {
  tab = with_the_strip_and_patch()
  hold(tab, 2.5, 1.5)
  tab.press("r")
  expect spans(tab) == [laid_out[0], [3, -1, 1, 5], [0, 0, 2, 2]]
  go_to(tab, 3.5, 2.5)
  tab.pointer_up()
  expect spans(tab) == [laid_out[0], [4, 0, 1, 5], [1, 1, 2, 2]] and patterned(tab) == 16
  tab.click("From here")
  expect caption(tab).starts_with("From here it can be made in 3 pieces, for £57.")
}

test "the Turn button turns a shift once for each press, whatever holds the cloth" {
  tab = with_the_strip_and_patch()
  match each("a finger", "the keys", "the mouse") {
    "a finger" => {
      tab.finger_down(css("#table"), 2.5, 1.5)
      tap_turn_with_a_second_finger(tab)
      tab.finger_move(css("#table"), 3.5, 2.5)
      tab.finger_up()
    }
    "the keys" => {
      press_all(tab, "right ".repeat(11) + "down space")
      if each(false, true) { tab.tap("Turn") } else { tab.click("Turn") }
      press_all(tab, "right down space")
    }
    else => {
      hold(tab, 2.5, 1.5)
      tab.press_in("Turn", "enter")
      go_to(tab, 3.5, 2.5)
      tab.pointer_up()
    }
  }

  expect spans(tab) == [laid_out[0], [4, 0, 1, 5], [1, 1, 2, 2]] and patterned(tab) == 16
}

test "carried pieces aren't laid, and a shift that's given up leaves no trace" {
  tab = with_the_strip_and_patch()
  hold(tab, 2.5, 1.5)
  go_to(tab, 2.5, 2.5)
  expect spans(tab) == [laid_out[0], [0, 1, 5, 1], [1, 3, 2, 2]] and patterned(tab) == 0
  tab.press(each("escape", "ctrl+z", "c"))
  tab.pointer_up()
  expect spans(tab) == laid_out and patterned(tab) == 16
  tab.click("Undo")
  expect spans(tab) == [laid_out[0], laid_out[1], [-4, 2, 2, 2]]
}

test "F gives a shift up, and plans from where the cloth lay" {
  tab = with_the_strip_and_patch()
  hold(tab, 2.5, 1.5)
  go_to(tab, 2.5, 2.5)
  expect tab.is_disabled("From here")
  tab.press("f")
  tab.pointer_up()
  expect spans(tab) == laid_out
  expect caption(tab) == "From here it can be made in 3 pieces, for £57."
}

test "only a shift that changes the cloth rubs out the chalk, and the keys can make one" {
  tab = open_tab("/?remnant=friend")
  tab.click("Move")
  swipe(tab, [(2.5, 2.5), (3.5, 2.5)])
  expect spans(tab, side: 6) == [[-10, 0, 8, 6]] and tab.is_disabled("Undo")
  swipe(tab, [(-9.5, 0.5), (0.5, 0.5)])
  press_all(tab, "f m")
  swipe(tab, [(1.5, 1.5)])
  swipe(tab, [(-4.5, 2.5), (-5.5, 2.5)])
  swipe(tab, [(1.5, 1.5), (0.5, 1.5), (1.5, 1.5)])
  expect spans(tab, side: 6) == [[0, 0, 8, 6]] and tab.count(css(".picked, .place")) == 2
  expect caption(tab) == "From here it can be made in 3 pieces, for £83."

  // The cursor starts at -10, 0.
  press_all(tab, "right ".repeat(11) + "down space left space")
  expect spans(tab, side: 6) == [[-1, 0, 8, 6]] and advice(tab) == "8 squares are still bare."
  expect tab.count(css(".chalk")) == 0 and caption(tab) == ""
}

// The Darn's mat is 7 squares deep, from -1 to 5, and ends at 6 on the right.
test "pieces stop together at the mat's edge, and aren't turned if they're too long for it" {
  tab = open_tab("/")
  cut_the_corner(tab)
  swipe(tab, [(-8.5, 0.5), (-3.5, 0.5)])
  swipe(tab, [(-3.5, 2.5), (4.5, 2.5)])
  expect spans(tab) == [[-4, 0, 5, 5], [4, 2, 2, 2]]
  hold(tab, 2.5, 2.5)
  tab.press("r")
  expect spans(tab) == [[-4, 0, 5, 5], [4, 2, 2, 2]]
  go_to(tab, 6.5, 5.5)
  tab.pointer_up()
  tab.reload()
  expect spans(tab) == [[-3, 1, 5, 5], [5, 3, 2, 2]]
}

test "a rug that's turned into the square at the mat's edge stays there when it's let go" {
  tab = open_tab("/")
  cut_the_corner(tab)
  swipe(tab, [(-8.5, 0.5), (0.5, 1.5)])
  swipe(tab, [(-3.5, 2.5), (1.5, 3.5)])
  press_all(tab, "right ".repeat(9) + "space left r r r")
  expect span(tab, 0) == [0, 0, 5, 5] and advice(tab).starts_with("A perfect match.")
  tab.press("space")
  wait(2s)
  expect span(tab, 0) == [0, 0, 5, 5] and price_tag(tab) == ["£75"]
}
