import test_tabs { css, open_tab }

with test_tabs

test "the page opens on a remnant in one piece" {
  tab = open_tab("/")
  expect tab.count(css(".piece")) == 1
}
