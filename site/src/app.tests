import test_tabs { css, open_tab }
import ./helpers { figures, span }

with test_tabs

test "the page opens on the first remnant, in one piece" {
  tab = open_tab("/")
  expect tab.has_text(css("h2"), "A Plain Darn")
  expect figures(tab) == ["1", "2", "£75"]
  expect tab.title() == "A Plain Darn · Recut the Checked Tweed"
  expect span(tab, 0) == [-9, 0, 7, 5]
  for label in ["Turn", "Undo", "Redo", "Start over"] { expect tab.is_disabled(label) }
}

test "nothing that's clicked or pressed at random breaks the page" {
  set_time_limit(120s)
  open_tab("/").run_random_steps(60)
}
