import test_tabs { css, open_tab }

with test_tabs

test "How to play explains the faint squares, dead ends, shifts and From here, and lists its key" {
  tab = open_tab("/")
  tab.click("How to play")
  for words in ["faintly shows", "a dead end", "drag a bare square", "press From here"] {
    expect tab.has_text(css(".help"), words)
  }

  tab.click("Keyboard")
  expect tab.has_text(css(".help details"), "From here")
}
