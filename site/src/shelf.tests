import json
import test_tabs { css, open_blank_tab, open_tab }
import ./grid { Cell, Edge }
import ./helpers { figures, finish_the_darn }
import ./ledger { Ledger }

with test_tabs

// The rugs have 846 cells in all, at three pounds each.
test "the shelf starts with nothing made, and opens a remnant" {
  tab = open_tab("/")
  tab.click("Remnants")
  expect tab.texts(css("#takings")) == ["0 of 20 rugs made · £0 earned of £2,538"]
  expect tab.count(css(".shelf .tag")) == 0
  drawer = tab.attribute(css(".shelf li:nth-child(2) path"), "d") else ""
  expect drawer.split('M').list().size - 1 == 16
    and drawer.contains("M5 1h")
    and not drawer.contains("M1 1h")
  tab.click(css(".shelf a", showing: "Drystone Dyke"))
  expect tab.count(css("dialog")) == 0 and figures(tab) == ["1", "4", "£108"]
  tab.back()
  expect tab.has_text(css("main h2"), "A Plain Darn")
}

test "the shelf adds up the best price of each rug" {
  drawer = book.remnants[1].puzzle()
  var in_three = copy drawer.solution
  for x in 0..4 {
    in_three.cut(Edge.between(Cell { x, y: 0 }, Cell { x, y: 1 }))
  }

  var ledger = Ledger()
  ledger.record("drawer", drawer, in_three)

  tab = open_blank_tab()
  tab.store(:local, "tweed-ledger", json.encode(ledger))
  tab.visit("/?remnant=darn")
  finish_the_darn(tab)
  tab.click("Start over")
  tab.click("Remnants")
  expect tab.texts(css("#takings")) == ["2 of 20 rugs made · £111 earned of £2,538"]
  expect tab.texts(css(".shelf .tag")) == ["£75", "£36"] and tab.texts(css(".tag.best")) == ["£75"]
  expect tab.texts(css(".shelf small"))[..3]
    == ["Made in 2 pieces", "Made in 3, target 2", "Target: 2 pieces"]
}

test "the last rug leads back to the shelf" {
  var ledger = Ledger()
  laird = book.remnants[19].puzzle()
  ledger.record("laird", laird, laird.solution)
  tab = open_blank_tab()
  tab.store(:local, "tweed-ledger", json.encode(ledger))
  tab.visit("/")
  tab.click("See your rugs")
  expect tab.texts(css(".shelf .tag")) == ["£192"]
}
