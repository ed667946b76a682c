import test_tabs { BrowserTab, css, open_tab }
import ./helpers {
  advice, cut_the_corner, figures, frame_the_body, lay_the_strip_and_patch, patterned, press_all,
  promise, span, swipe,
}

fn spans(tab: BrowserTab, side: Int = 5) -> List<List<Int>> {
  List.filled_by(tab.count(css(".piece")), piece => span(tab, piece, side: side))
}

fn hold(tab: BrowserTab, x: F64, y: F64) {
  tab.point_at(css("#table"), x, y)
  tab.pointer_down()
}

test "both halves of the Peat Stack are shifted out of a dead end, in one step" with test_tabs {
  tab = open_tab("/?remnant=peat")
  tab.click("Move")
  frame_the_body(tab)
  tab.click("Cut")
  swipe(tab, [(0.0, 4.0), (6.0, 4.0)])
  expect figures(tab)[0] == "2" and advice(tab).contains("dead end") and tab.is_enabled("Turn")
  stuck = spans(tab, side: 6)
  shifted = stuck.map(span => [span[0] - 1] + span[1..])
  swipe(tab, [(4.5, 0.5), (3.5, 0.5)])
  expect spans(tab, side: 6) == shifted and advice(tab) == "7 squares are still bare."
  expect tab.is_enabled("From here") and tab.is_disabled("Turn") and tab.count(css(".chosen")) == 0
  tab.click("Undo")
  expect spans(tab, side: 6) == stuck and advice(tab).contains("dead end")
  tab.click("Redo")
  expect spans(tab, side: 6) == shifted
  tab.reload()
  expect spans(tab, side: 6) == shifted
}

fn with_the_darn_too_far_left() -> BrowserTab {
  tab = open_tab("/")
  cut_the_corner(tab)
  swipe(tab, [(-8.5, 0.5), (-0.5, 0.5)])
  swipe(tab, [(-3.5, 2.5), (0.5, 2.5)])
  tab
}

test "a rug that's shifted into the square is sewn when it's let go" with test_tabs {
  tab = with_the_darn_too_far_left()
  hold(tab, 4.5, 2.5)
  tab.point_at(css("#table"), 5.5, 2.5)
  expect tab.count(css(".ticket")) == 0 and tab.count(css(".chosen")) == 2
  tab.pointer_up()
  expect tab.texts(css(".ticket .price")) == ["£75"]
}

test "a finger shifts the cloth, unless the touch is interrupted" with test_tabs {
  tab = with_the_darn_too_far_left()
  tab.finger_down(css("#table"), 4.5, 2.5)
  tab.finger_move(css("#table"), 5.5, 2.5)
  expect spans(tab) == [[0, 0, 5, 5], [1, 2, 2, 2]]
  tab.cancel_touch()
  expect spans(tab) == [[-1, 0, 5, 5], [0, 2, 2, 2]]
  tab.finger_down(css("#table"), 4.5, 2.5)
  tab.finger_move(css("#table"), 5.5, 2.5)
  tab.finger_up()
  expect tab.texts(css(".ticket .price")) == ["£75"]
}

test "a piece with no cell in the square stays, and is overlapped" with test_tabs {
  tab = open_tab("/")
  tab.click("Move")
  frame_the_body(tab)
  tab.click("Cut")
  swipe(tab, [(5.0, 2.0), (5.0, 4.0)])
  swipe(tab, [(1.5, 2.5), (2.5, 2.5)])
  expect spans(tab) == [[1, 0, 5, 5], [5, 2, 2, 2]]
  expect advice(tab) == "The cloth overlaps on 2 squares."
}

// The third piece is at home, and the strip and the patch are in step.
const laid_out: List<List<Int>> = [[-9, 1, 5, 4], [0, 0, 5, 1], [1, 2, 2, 2]]

fn with_the_strip_and_patch() -> BrowserTab {
  tab = open_tab("/")
  lay_the_strip_and_patch(tab, patch_x: 1.5)
  expect spans(tab) == laid_out
  tab
}

test "R turns the carried pieces together, about the square that's held" with test_tabs {
  tab = with_the_strip_and_patch()
  hold(tab, 2.5, 1.5)
  tab.press("r")
  expect spans(tab) == [laid_out[0], [3, -1, 1, 5], [0, 0, 2, 2]]
  tab.point_at(css("#table"), 3.5, 2.5)
  tab.pointer_up()
  expect spans(tab) == [laid_out[0], [4, 0, 1, 5], [1, 1, 2, 2]] and patterned(tab) == 16
  tab.click("From here")
  expect promise(tab).starts_with("From here it can be made in 3 pieces, for £57.")
}

test "carried pieces aren't laid, and a shift that's given up leaves no trace" with test_tabs {
  tab = with_the_strip_and_patch()
  hold(tab, 2.5, 1.5)
  tab.point_at(css("#table"), 2.5, 2.5)
  expect spans(tab) == [laid_out[0], [0, 1, 5, 1], [1, 3, 2, 2]] and patterned(tab) == 0
  tab.press(each("escape", "ctrl+z", "c"))
  tab.pointer_up()
  expect spans(tab) == laid_out and patterned(tab) == 16
  tab.click("Undo")
  expect spans(tab) == [laid_out[0], laid_out[1], [-4, 2, 2, 2]]
}

test "only a shift that changes the cloth rubs out the chalk, and the keys can make one"
    with test_tabs {
  tab = open_tab("/?remnant=friend")
  tab.click("Move")
  swipe(tab, [(2.5, 2.5), (3.5, 2.5)])
  expect spans(tab, side: 6) == [[-10, 0, 8, 6]] and tab.is_disabled("Undo")
  swipe(tab, [(-9.5, 0.5), (0.5, 0.5)])
  press_all(tab, "f m")
  swipe(tab, [(1.5, 1.5)])
  swipe(tab, [(-4.5, 2.5), (-5.5, 2.5)])
  swipe(tab, [(1.5, 1.5), (0.5, 1.5), (1.5, 1.5)])
  expect spans(tab, side: 6) == [[0, 0, 8, 6]] and tab.count(css(".picked, .place")) == 2
  expect promise(tab) == "From here it can be made in 3 pieces, for £83."

  // The cursor starts at -10, 0.
  press_all(tab, "right ".repeat(11) + "down space left space")
  expect spans(tab, side: 6) == [[-1, 0, 8, 6]] and advice(tab) == "8 squares are still bare."
  expect tab.count(css(".chalk")) == 0 and promise(tab) == ""
}
