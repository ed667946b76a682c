import test_tabs { BrowserTab, css, open_tab }
import ./helpers {
  caption, cloth_shown, cut_the_corner, figures, frame_the_body, press_all, span, swipe,
  tap_turn_with_a_second_finger,
}

with test_tabs

test "a click on Undo only gives up a drag that the keyboard holds" {
  tab = open_tab("/?remnant=friend")
  tab.press("m")
  swipe(tab, [(-9.5, 0.5), (0.5, 0.5)])
  press_all(tab, "f m " + "right ".repeat(11) + "down space left")
  tab.click("Undo")
  expect span(tab, 0, side: 6) == [0, 0, 8, 6] and tab.count(css(".picked, .place")) == 2
  expect caption(tab) == "From here it can be made in 3 pieces, for £83."
  tab.click("Undo")
  expect span(tab, 0, side: 6) == [-10, 0, 8, 6]
}

test "a click on Turn turns a piece where the keyboard holds it, and the drag goes on" {
  tab = open_tab("/")
  press_all(tab, "m space right right right right")
  tab.click("Turn")
  expect span(tab, 0) == [-9, -1, 5, 7]
  tab.press("right")
  expect span(tab, 0) == [-8, -1, 5, 7]
  tab.press("escape")
  expect span(tab, 0) == [-9, 0, 7, 5] and tab.is_disabled("Undo")
}

// The keys that take hold, with the cursor on the square at 1, 1.
table Hold | keys: Str {
  piece    | "m up space left"
  shift    | "m space left"
  stroke   | "c space left"
}

// False Friend is laid and chalked, and there's a step to undo and one to redo.
fn holding(hold: Hold, browser: Str) -> BrowserTab {
  tab = open_tab("/?remnant=friend", browser: browser)
  tab.press("m")
  swipe(tab, [(-9.5, 0.5), (0.5, 0.5)])
  swipe(tab, [(0.5, 0.5), (-1.5, 0.5)])
  press_all(tab, "ctrl+z f m " + "right ".repeat(11) + "down {hold.keys}")
  expect tab.count(css("#table.busy")) == 1
  tab
}

fn all_shown(tab: BrowserTab) -> (List<List<Text?>>, List<Text>, Text?) {
  (
    cloth_shown(tab),
    tab.screen().lines()[1..].map(line => Text(line)),
    tab.attribute(css("#table"), "class"),
  )
}

test "whatever the keyboard holds, each button that's on does just what its key does" {
  set_time_limit(120s)
  hold = each(Hold.all)
  command = each(commands.keyed.filter(command => command.id != :cancel))
  label = if command.id == :turn { "Turn" } else { command.label }
  (clicked, keyed) = (holding(hold, "one"), holding(hold, "other"))
  if clicked.is_disabled(label) { return }
  if hold == :shift { clicked.tap(label) } else { clicked.click(label) }
  keyed.press(command.keys.replace("mod", "ctrl"))
  for keys in ["", "left space", "escape ctrl+z"] {
    for tab in [clicked, keyed] { press_all(tab, keys) }
    expect all_shown(clicked) == all_shown(keyed)
  }
}

// These are off until there's a step to take back or something laid, but their keys end a drag.
test "a button that's off gives up the keyboard's drag, as its key does, and changes nothing" {
  tab = open_tab("/")
  tab.press("m")
  before = (cloth_shown(tab), caption(tab))
  press_all(tab, "space right right")
  label = each("Undo", "Redo", "From here")
  expect tab.is_disabled(label)
  (bar, button) = (tab.bounding_box(css(".toolbar")), tab.bounding_box(label))
  tab.point_at(css(".toolbar"), button.x - bar.x + 10.0, button.y - bar.y + 10.0)
  tab.pointer_down()
  tab.pointer_up()
  expect (cloth_shown(tab), caption(tab)) == before and tab.count(css("#table.busy")) == 0
}

test "Start over gives up a drag, so Undo brings the cloth back to where it lay before that" {
  tab = open_tab("/")
  cut_the_corner(tab)
  frame_the_body(tab)
  press_all(tab, "ctrl+z space right right")
  expect span(tab, 0) == [-7, 0, 5, 5]
  tab.click("Start over")
  expect figures(tab)[0] == "1" and span(tab, 0) == [-9, 0, 7, 5]
  tab.click("Undo")
  expect figures(tab)[0] == "2" and span(tab, 0) == [-9, 0, 5, 5]
}

test "a second finger on Turn turns a shift, but not one piece that's being carried" {
  tab = open_tab("/")
  cut_the_corner(tab)
  frame_the_body(tab)
  tab.finger_down(css("#table"), 0.5, 0.5)
  tab.finger_move(css("#table"), -0.5, 0.5)
  tap_turn_with_a_second_finger(tab)
  tab.finger_up()
  expect span(tab, 0) == [-1, 0, 5, 5] and tab.is_enabled("Turn")
  expect tab.attribute(css(".needed path"), "transform") == "translate(-1 0) rotate(0 0.5 0.5)"
  tab.finger_down(css("#table"), 0.5, 2.5)
  tap_turn_with_a_second_finger(tab)
  tab.finger_up()
  expect span(tab, 0) == [-2, 1, 5, 5] and tab.is_disabled("Turn")
}
