import test_tabs { css, open_tab }
import ./helpers { figures, finish_the_darn, open_save, path_parts, save_of, with_top_row_cut_off }

with test_tabs

// The rugs have 846 cells in all, at three pounds each.
test "the shelf starts with nothing made, and opens a remnant" {
  tab = open_tab("/")
  tab.click("Remnants")
  expect tab.texts(css("#takings")) == ["0 of 20 rugs made · £0 earned of £2,538"]
  expect tab.count(css(".shelf .tag")) == 0
  drawer = path_parts(tab, ".shelf li:nth-child(2) path")
  expect drawer.size == 16 and drawer.has("5 1h1v1h-1z") and not drawer.has("1 1h1v1h-1z")
  tab.click(css(".shelf a", showing: "Drystone Dyke"))
  expect tab.count(css("dialog")) == 0 and figures(tab) == ["1", "4", "£108"]
  tab.back()
  expect tab.has_text(css("main h2"), "A Plain Darn")
}

test "the shelf adds up the best price of each rug" {
  drawer = book.remnants[1]
  tab = open_save(save_of(drawer, with_top_row_cut_off(drawer.puzzle())), address: "/?remnant=darn")
  finish_the_darn(tab)
  tab.click("Start over")
  tab.click("Remnants")
  expect tab.texts(css("#takings")) == ["2 of 20 rugs made · £111 earned of £2,538"]
  expect tab.texts(css(".shelf .tag")) == ["£75", "£36"] and tab.texts(css(".tag.best")) == ["£75"]
  expect tab.texts(css(".shelf small"))[..3]
    == ["Made in 2 pieces", "Made in 3, target 2", "Target: 2 pieces"]
}

test "the last rug leads back to the shelf" {
  laird = book.remnants[19]
  tab = open_save(save_of(laird, laird.puzzle().solution))
  tab.click("See your rugs")
  expect tab.texts(css(".shelf .tag")) == ["£192"]
}
