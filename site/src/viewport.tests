import test_tabs { BrowserTab, css, open_tab, wait }
import ./helpers { cut_the_corner }

with test_tabs

// Drags between two places on the table. Its middle is at -1.5, 2.5, and it's turned about that.
fn swipe_when_tall(tab: BrowserTab, from: (F64, F64), to: (F64, F64)) {
  tab.finger_down(css("#table"), 1.0 - from.1, from.0 + 4.0)
  tab.finger_move(css("#table"), 1.0 - to.1, to.0 + 4.0)
  tab.finger_up()
}

test "a rug that's begun in a wide window is finished by touch in a tall one" {
  tab = open_tab("/")
  cut_the_corner(tab)
  tab.resize(390, 740)
  wait(1s)
  body = tab.bounding_boxes(css(".cloth"))[0]
  expect body.y + body.height < tab.bounding_box(css(".frame")).y
  swipe_when_tall(tab, (-8.5, 0.5), (0.5, 0.5))
  swipe_when_tall(tab, (-3.5, 2.5), (1.5, 2.5))
  wait(2s)
  expect not tab.bounding_box(css(".ticket")).overlaps(tab.bounding_box(css(".rug")))
}

test "the arrow keys follow the screen in a tall window" {
  tab = open_tab("/")
  tab.resize(390, 740)
  tab.press("left")
  before = tab.bounding_box(css(".cursor"))
  tab.press("down")
  after = tab.bounding_box(css(".cursor"))
  expect (after.x - before.x).abs() < 1.0 and after.y > before.y + 10.0
}

test "the largest remnant and the whole toolbar fit a small phone" {
  tab = open_tab("/?remnant=laird")
  tab.resize(360, 640)
  expect not tab.overflows_horizontally(css("html"))
    and not tab.overflows_horizontally(css(".toolbar button"))
  toolbar = tab.bounding_box(css(".toolbar"))
  expect toolbar.y + toolbar.height <= 640.0
}
