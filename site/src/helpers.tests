// Steps and questions that the page's tests share. Places are in the table's own coordinates, in
// which the frame starts at 0, 0.
import test_tabs { BrowserTab, css, wait }

pub fn swipe(tab: BrowserTab, points: [(F64, F64)]) {
  for at, (x, y) in points {
    tab.point_at(css("#table"), x, y)
    if at == 0 { tab.pointer_down() }
  }

  tab.pointer_up()
}

// The number of pieces, the target and the price.
pub fn figures(tab: BrowserTab) -> List<Text> { tab.texts(css("main > header dd")) }

// The squares that a piece's drawing spans, as its left, top, width and height. The largest is 0.
pub fn span(tab: BrowserTab, piece: Int, side: Int = 5, part: Str = "cloth") -> List<Int> {
  wait(300ms)
  frame = tab.bounding_box(css(".frame"))
  box = tab.bounding_boxes(css(".piece .{part}"))[piece]
  [box.x - frame.x, box.y - frame.y, box.width, box.height].map(
    pixels => (pixels * F64(side) / frame.width).round().to_int() else panic("no size")
  )
}

// In the first remnant, this frees the spare corner, which lies from -4, 2 to -2, 4.
pub fn cut_the_corner(tab: BrowserTab) { swipe(tab, [(-4.0, 2.0), (-4.0, 4.0)]) }

pub fn advice(tab: BrowserTab) -> Text { tab.texts(css(".advice")).join("") }

// This puts the large piece in the frame, which leaves its hole open from 1, 2 to 3, 4.
pub fn frame_the_body(tab: BrowserTab) { swipe(tab, [(-8.5, 0.5), (0.5, 0.5)]) }

pub fn finish_the_darn(tab: BrowserTab) {
  cut_the_corner(tab)
  frame_the_body(tab)
  swipe(tab, [(-3.5, 2.5), (1.5, 2.5)])
}

// Opens the shelf, reads its totals, and closes it again.
pub fn takings(tab: BrowserTab) -> Text {
  tab.click("Remnants")
  totals = tab.texts(css("#takings")).join("")
  tab.click("Close")
  totals
}
