// Steps and questions that the page's tests share. Places are in the table's own coordinates, in
// which the frame starts at 0, 0.
import json
import test_tabs { BrowserTab, css, open_blank_tab, wait }
import ./book { Remnant }
import ./grid { Area, Cell, Edge, Placement, Turn }
import ./ledger { Ledger }
import ./mat { Mat }
import ./puzzle { Puzzle }
import ./work { Work }

// The text of a save that has just this work, and has it as the best rug too if it's perfect.
pub fn save_of(remnant: Remnant, work: Work) -> Text {
  var ledger = Ledger()
  ledger.record(remnant.id, remnant.puzzle(), work)
  json.encode(ledger)
}

// The save goes in the old store, which the page reads while the current one is empty.
pub fn open_save(
  save: Str,
  address: Str = "/",
  has_touch: Bool = false,
  has_less_motion: Bool = false,
) -> BrowserTab {
  tab = open_blank_tab()
  if has_touch { tab.add_touch_screen() }
  if has_less_motion { tab.set_reduced_motion(true) }
  tab.store(:local, "tweed-ledger", save)
  tab.visit(address)
  tab
}

pub fn go_to(tab: BrowserTab, x: F64, y: F64) { tab.point_at(css("#table"), x, y) }

pub fn hold(tab: BrowserTab, x: F64, y: F64) {
  go_to(tab, x, y)
  tab.pointer_down()
}

pub fn swipe(tab: BrowserTab, points: [(F64, F64)]) {
  hold(tab, points[0].0, points[0].1)
  for (x, y) in points[1..] { go_to(tab, x, y) }
  tab.pointer_up()
}

pub fn tap_turn_with_a_second_finger(tab: BrowserTab) {
  tab.finger_down("Turn", 10.0, 10.0, finger: 2)
  tab.finger_up(finger: 2)
}

// The number of pieces, the target and the price.
pub fn figures(tab: BrowserTab) -> List<Text> { tab.texts(css("main > header dd")) }

// The squares that a piece's drawing spans, as its left, top, width and height. The largest is 0.
pub fn span(tab: BrowserTab, piece: Int, side: Int = 5, part: Str = "cloth") -> List<Int> {
  wait(300ms)
  frame = tab.bounding_box(css(".frame"))
  box = tab.bounding_boxes(css(".piece .{part}"))[piece]
  [box.x - frame.x, box.y - frame.y, box.width, box.height].map(
    pixels => (pixels * F64(side) / frame.width).round().to_int() else panic("no size")
  )
}

// Where the keyboard's cursor is drawn.
pub fn cursor_shown(tab: BrowserTab) -> Text {
  ["cx", "cy"].map(name => tab.attribute(css(".cursor"), name) else "nowhere").join(", ")
}

// In the first remnant, this frees the spare corner, which lies from -4, 2 to -2, 4.
pub fn cut_the_corner(tab: BrowserTab) { swipe(tab, [(-4.0, 2.0), (-4.0, 4.0)]) }

pub fn advice(tab: BrowserTab) -> Text { tab.texts(css(".advice")).join("") }

// This puts the large piece in the frame, which leaves its hole open from 1, 2 to 3, 4.
pub fn frame_the_body(tab: BrowserTab) { swipe(tab, [(-8.5, 0.5), (0.5, 0.5)]) }

pub fn finish_the_darn(tab: BrowserTab) {
  cut_the_corner(tab)
  frame_the_body(tab)
  swipe(tab, [(-3.5, 2.5), (1.5, 2.5)])
}

// This goes along the foot of the top row of the Darn's frame.
pub fn swipe_under_the_top_row(tab: BrowserTab) { swipe(tab, [(0.0, 1.0), (5.0, 1.0)]) }

// The price on the tag. There's none until a rug is sewn.
pub fn price_tag(tab: BrowserTab) -> List<Text> { tab.texts(css(".ticket .price")) }

// The shelf's totals, once the Darn has been made at its target.
pub const one_darn = "1 of 20 rugs made · £75 earned of £2,538"

// Opens the shelf, reads its totals, and closes it again.
pub fn takings(tab: BrowserTab) -> Text {
  tab.click("Remnants")
  totals = tab.texts(css("#takings")).join("")
  tab.click("Close")
  totals
}

// The top strip goes along the top of the frame. The patch lies clear of it, and by default is one
// square out of step.
pub fn lay_the_strip_and_patch(tab: BrowserTab, patch_x: F64 = 2.5) {
  cut_the_corner(tab)
  tab.click("Cut")
  swipe(tab, [(-9.0, 1.0), (-4.0, 1.0)])
  frame_the_body(tab)
  swipe(tab, [(-3.5, 2.5), (patch_x, 2.5)])
}

// The text of an SVG path, which is empty if the path isn't drawn.
pub fn path(tab: BrowserTab, selector: Str) -> Text {
  if tab.count(css(selector)) == 0 { "" } else { tab.attribute(css(selector), "d") else "" }
}

// Each line or square of a path, such as "1 2h1" for a level line from 1, 2.
pub fn path_parts(tab: BrowserTab, selector: Str) -> List<Text> {
  path(tab, selector).split('M').list()[1..].map(part => Text(part))
}

pub fn start_of(part: Str) -> Cell {
  end = part.bytes.find_where(letter => letter is 'a'..='z') else panic("it draws nothing")
  [x, y] = part[..end].words().list() else panic("it has no start")
  Cell { x: x.to_int() else panic("no x"), y: y.to_int() else panic("no y") }
}

pub fn path_starts(tab: BrowserTab, selector: Str) -> List<Cell> {
  path_parts(tab, selector).map(part => start_of(part))
}

// How many bare squares show the pattern that they need.
pub fn patterned(tab: BrowserTab) -> Int { path_parts(tab, ".needed path").size }

// A block of cells is cut from round one of them, and dropped with that one in the frame.
pub data Toss { cell: u8, reach: u8, square: u8, turn: Turn }

pub fn tossed(puzzle: Puzzle, tosses: [Toss]) -> Work {
  (cells, squares) = (puzzle.cells(), Area.of_size(puzzle.side, puzzle.side).cells())
  var lay = copy puzzle.uncut(Mat.for_puzzle(puzzle).home).lay
  for toss in tosses {
    held = cells[Int(toss.cell) % cells.size]
    block = Area { first: held, last: held }.grown(Int(toss.reach) % 8)
    placement = Placement.putting(held, squares[Int(toss.square) % squares.size], toss.turn)
    for cell in cells.filter(cell => block.has(cell)) { lay[cell] = placement }
  }

  Work(lay)
}

// Each number picks a cell, and cuts along its right side or its bottom.
pub fn slit(work: Work, slits: [u8]) -> Work {
  var cuts = copy work.cuts
  for number in slits {
    cell = work.lay.key_at(Int(number) / 2 % work.lay.size)
    other = if number % 2 == 0 { cell.right() } else { cell.below() }
    if work.lay.has(other) { cuts.add(Edge.between(cell, other)) }
  }

  Work(work.lay, cuts: cuts)
}

// These cells lie as the book's rug would have them after this turn, and the rest are at home.
pub fn as_in_the_book(puzzle: Puzzle, cells: [Cell], turn: Turn) -> Work {
  frame =
    Area.around(Area.of_size(puzzle.side, puzzle.side).cells().map(square => turn.apply(square)))
  var lay = copy puzzle.uncut(Mat.for_puzzle(puzzle).home).lay
  for cell in cells {
    square = turn.apply(puzzle.solution.square_of(cell)).minus(frame.first)
    turned = Turn.all[(Int(puzzle.solution.lay[cell].turn) + Int(turn)) % 4]
    lay[cell] = Placement.putting(cell, square, turned)
  }

  Work(lay)
}

// The remnant's known solution, with a needless cut along the foot of the rug's top row.
pub fn with_top_row_cut_off(puzzle: Puzzle) -> Work {
  var rug = copy puzzle.solution
  for x in 0..puzzle.side { rug.cut(Edge.between(Cell { x, y: 0 }, Cell { x, y: 1 })) }
  rug
}

// What's written at the top of the mat, whether by Hint or by "From here".
pub fn caption(tab: BrowserTab) -> Text { tab.texts(css(".caption")).join("") }

pub fn press_all(tab: BrowserTab, keys: Str) {
  for key in keys.words() { tab.press(key) }
}

pub fn tool(tab: BrowserTab) -> List<Text> { tab.texts(css(".tools [aria-pressed=true]")) }

pub fn cloth_shown(tab: BrowserTab) -> List<List<Text?>> {
  List.filled_by(tab.count(css(".piece")), at => {
    piece = ":nth-child({at + 1} of .piece)"
    [
      tab.attribute(css(piece), "style"),
      tab.attribute(css("{piece} .cloth"), "d"),
      tab.attribute(css("{piece} .cuts"), "d"),
    ]
  })
}
