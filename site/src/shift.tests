import test_tabs { BrowserTab, css, open_tab }
import ./bench { Bench }
import ./book
import ./helpers {
  Toss, advice, caption, cut_the_corner, figures, frame_the_body, go_to, hold,
  lay_the_strip_and_patch, patterned, press_all, price_tag, slit, span, swipe, tossed,
}
import ./point { Point }

fn spans(tab: BrowserTab, side: Int = 5) -> List<List<Int>> {
  List.filled_by(tab.count(css(".piece")), piece => span(tab, piece, side: side))
}

test "both halves of the Peat Stack are shifted out of a dead end, in one step" with test_tabs {
  tab = open_tab("/?remnant=peat")
  tab.click("Move")
  frame_the_body(tab)
  tab.click("Cut")
  swipe(tab, [(0.0, 4.0), (6.0, 4.0)])
  expect figures(tab)[0] == "2" and advice(tab).contains("dead end") and tab.is_enabled("Turn")
  stuck = spans(tab, side: 6)
  shifted = stuck.map(span => [span[0] - 1] + span[1..])
  swipe(tab, [(4.5, 0.5), (3.5, 0.5)])
  expect spans(tab, side: 6) == shifted and advice(tab) == "7 squares are still bare."
  expect tab.is_enabled("From here") and tab.is_disabled("Turn") and tab.count(css(".chosen")) == 0
  tab.click("Undo")
  expect spans(tab, side: 6) == stuck and advice(tab).contains("dead end")
  tab.click("Redo")
  expect spans(tab, side: 6) == shifted
  tab.reload()
  expect spans(tab, side: 6) == shifted
}

fn with_the_darn_too_far_left() -> BrowserTab {
  tab = open_tab("/")
  cut_the_corner(tab)
  swipe(tab, [(-8.5, 0.5), (-0.5, 0.5)])
  swipe(tab, [(-3.5, 2.5), (0.5, 2.5)])
  tab
}

test "a rug that's shifted into the square is sewn when it's let go" with test_tabs {
  tab = with_the_darn_too_far_left()
  hold(tab, 4.5, 2.5)
  go_to(tab, 5.5, 2.5)
  expect tab.count(css(".ticket")) == 0 and tab.count(css(".chosen")) == 2
  tab.pointer_up()
  expect price_tag(tab) == ["£75"]
}

test "a finger shifts the cloth, unless the touch is interrupted" with test_tabs {
  tab = with_the_darn_too_far_left()
  tab.finger_down(css("#table"), 4.5, 2.5)
  tab.finger_move(css("#table"), 5.5, 2.5)
  expect spans(tab) == [[0, 0, 5, 5], [1, 2, 2, 2]]
  tab.cancel_touch()
  expect spans(tab) == [[-1, 0, 5, 5], [0, 2, 2, 2]]
  tab.finger_down(css("#table"), 4.5, 2.5)
  tab.finger_move(css("#table"), 5.5, 2.5)
  tab.finger_up()
  expect price_tag(tab) == ["£75"]
}

test "a piece with no cell in the square stays, and is overlapped" with test_tabs {
  tab = open_tab("/")
  tab.click("Move")
  frame_the_body(tab)
  tab.click("Cut")
  swipe(tab, [(5.0, 2.0), (5.0, 4.0)])
  swipe(tab, [(1.5, 2.5), (2.5, 2.5)])
  expect spans(tab) == [[1, 0, 5, 5], [5, 2, 2, 2]]
  expect advice(tab) == "The cloth overlaps on 2 squares."
}

// The third piece is at home, and the strip and the patch are in step.
const laid_out: List<List<Int>> = [[-9, 1, 5, 4], [0, 0, 5, 1], [1, 2, 2, 2]]

fn with_the_strip_and_patch() -> BrowserTab {
  tab = open_tab("/")
  lay_the_strip_and_patch(tab, patch_x: 1.5)
  expect spans(tab) == laid_out
  tab
}

test "R turns the carried pieces together, about the square that's held" with test_tabs {
  tab = with_the_strip_and_patch()
  hold(tab, 2.5, 1.5)
  tab.press("r")
  expect spans(tab) == [laid_out[0], [3, -1, 1, 5], [0, 0, 2, 2]]
  go_to(tab, 3.5, 2.5)
  tab.pointer_up()
  expect spans(tab) == [laid_out[0], [4, 0, 1, 5], [1, 1, 2, 2]] and patterned(tab) == 16
  tab.click("From here")
  expect caption(tab).starts_with("From here it can be made in 3 pieces, for £57.")
}

test "so does Turn, once for each press, whatever holds the cloth" with test_tabs {
  tab = with_the_strip_and_patch()
  match each("a finger", "the keys", "the mouse") {
    "a finger" => {
      tab.finger_down(css("#table"), 2.5, 1.5)
      tab.finger_down("Turn", 10.0, 10.0, finger: 2)
      tab.finger_up(finger: 2)
      tab.finger_move(css("#table"), 3.5, 2.5)
      tab.finger_up()
    }
    "the keys" => {
      press_all(tab, "right ".repeat(11) + "down space")
      if each(false, true) { tab.tap("Turn") } else { tab.click("Turn") }
      press_all(tab, "right down space")
    }
    else => {
      hold(tab, 2.5, 1.5)
      tab.press_in("Turn", "enter")
      go_to(tab, 3.5, 2.5)
      tab.pointer_up()
    }
  }

  expect spans(tab) == [laid_out[0], [4, 0, 1, 5], [1, 1, 2, 2]] and patterned(tab) == 16
}

test "carried pieces aren't laid, and a shift that's given up leaves no trace" with test_tabs {
  tab = with_the_strip_and_patch()
  hold(tab, 2.5, 1.5)
  go_to(tab, 2.5, 2.5)
  expect spans(tab) == [laid_out[0], [0, 1, 5, 1], [1, 3, 2, 2]] and patterned(tab) == 0
  tab.press(each("escape", "ctrl+z", "c"))
  tab.pointer_up()
  expect spans(tab) == laid_out and patterned(tab) == 16
  tab.click("Undo")
  expect spans(tab) == [laid_out[0], laid_out[1], [-4, 2, 2, 2]]
}

test "F gives a shift up, and plans from where the cloth lay" with test_tabs {
  tab = with_the_strip_and_patch()
  hold(tab, 2.5, 1.5)
  go_to(tab, 2.5, 2.5)
  expect tab.is_disabled("From here")
  tab.press("f")
  tab.pointer_up()
  expect spans(tab) == laid_out
  expect caption(tab) == "From here it can be made in 3 pieces, for £57."
}

test "only a shift that changes the cloth rubs out the chalk, and the keys can make one"
    with test_tabs {
  tab = open_tab("/?remnant=friend")
  tab.click("Move")
  swipe(tab, [(2.5, 2.5), (3.5, 2.5)])
  expect spans(tab, side: 6) == [[-10, 0, 8, 6]] and tab.is_disabled("Undo")
  swipe(tab, [(-9.5, 0.5), (0.5, 0.5)])
  press_all(tab, "f m")
  swipe(tab, [(1.5, 1.5)])
  swipe(tab, [(-4.5, 2.5), (-5.5, 2.5)])
  swipe(tab, [(1.5, 1.5), (0.5, 1.5), (1.5, 1.5)])
  expect spans(tab, side: 6) == [[0, 0, 8, 6]] and tab.count(css(".picked, .place")) == 2
  expect caption(tab) == "From here it can be made in 3 pieces, for £83."

  // The cursor starts at -10, 0.
  press_all(tab, "right ".repeat(11) + "down space left space")
  expect spans(tab, side: 6) == [[-1, 0, 8, 6]] and advice(tab) == "8 squares are still bare."
  expect tab.count(css(".chalk")) == 0 and caption(tab) == ""
}

// A plain model, which knows the carried cloth only by its squares, and moves it a square at a
// time.
data Bundle { squares: List<Cell>, held: Cell, turns: Int = 0 }

fn Bundle.slide(edit self, way: Cell) {
  @squares = @squares.map(square => square.plus(way))
  @held = @held.plus(way)
}

fn Bundle.push_onto(edit self, mat: Area) {
  while @squares.any(square => square.x < mat.first.x) { @slide(Cell { x: 1, y: 0 }) }
  while @squares.any(square => square.x > mat.last.x) { @slide(Cell { x: -1, y: 0 }) }
  while @squares.any(square => square.y < mat.first.y) { @slide(Cell { x: 0, y: 1 }) }
  while @squares.any(square => square.y > mat.last.y) { @slide(Cell { x: 0, y: -1 }) }
}

fn Bundle.turn(edit self, mat: Area) {
  squares = @squares.map(square => Cell {
    x: @held.x - (square.y - @held.y),
    y: @held.y + square.x - @held.x,
  })

  var turned = Bundle { squares, held: @held, turns: @turns + 1 }
  turned.push_onto(mat)
  if turned.squares.all(square => mat.has(square)) { self = turned }
}

// The pointer goes to a square, steps to a neighboring one, or stirs inside its own.
type Move = go(i8, i8) | step(Turn) | stir | turn

// Makes the moves with the cloth that's just been taken hold of, and lets go.
fn expect_as_in_the_model(edit bench: Bench, carried: [Cell], held: Cell, moves: [Move]) {
  (before, frame) = (copy bench.work, Area.of_size(bench.puzzle.side, bench.puzzle.side))
  left_laid = Set.of(
    before.lay.keys().filter(cell => frame.has(before.square_of(cell)) and not carried.has(cell))
  )
  var model = Bundle { squares: carried.map(cell => before.square_of(cell)), held }, pointer = held
  for move in moves {
    square = match move {
      :go(x, y) => Cell { x: Int(x) / 8, y: Int(y) / 8 }
      :step(way) => pointer.plus(way.apply(Cell { x: 1, y: 0 }))
      :stir | :turn => pointer
    }

    if move is :turn {
      bench.turn()
      model.turn(bench.mat.area)
    } else {
      point = Point.middle_of(square).minus(Point { x: 0.3, y: -0.3 })
      if bench.would_follow(point) { bench.drag(point) }

      // The cloth makes for the pointer until it's turned, and after that goes as far as it does.
      model.slide(square.minus(if model.turns == 0 { model.held } else { pointer }))
      model.push_onto(bench.mat.area)
      pointer = square
    }

    expect carried.map(cell => bench.work.square_of(cell)) == model.squares
    expect Set.of(bench.survey().laid.map(patch => patch.cell)) == left_laid
    expect bench.settled_work() == before
  }

  bench.release(taps: false)
  expect carried.map(cell => bench.work.square_of(cell)) == model.squares
  expect bench.work.cuts == before.cuts
  for cell, was in before.lay {
    expect if carried.has(cell) {
      Int(bench.work.lay[cell].turn) == (Int(was.turn) + model.turns) % 4
    } else {
      bench.work.lay[cell] == was
    }
  }

  expect bench.history.can_undo() == (bench.work != before)
  var undone = copy bench
  undone.undo()
  expect undone.work == before and not undone.history.can_undo()
}

fn with_a_pile_of_scraps(which: u8, tosses: (Toss, Toss?, Toss?), slits: [u8]) -> Bench {
  puzzle = book.remnants[Int(which) % book.remnants.size].puzzle()
  mat = Mat.for_puzzle(puzzle)
  var work = slit(tossed(puzzle, [tosses.0, tosses.1 else tosses.0, tosses.2 else tosses.0]), slits)
  for piece in work.pieces() {
    mat.lay(edit work, piece[0], work.square_of(piece[0]), work.lay[piece[0]].turn)
  }

  var bench = Bench(puzzle, saved: work)
  bench.choose_tool(:move)
  bench
}

test "a shift does what a plain model does, from any pile of scraps" (
  which: u8,
  tosses: (Toss, Toss?, Toss?),
  slits: List<u8>,
  start: u8,
  moves: List<Move>,
) {
  set_time_limit(120s)
  var bench = with_a_pile_of_scraps(which, tosses, slits)
  (before, frame) = (copy bench.work, Area.of_size(bench.puzzle.side, bench.puzzle.side))
  bare = frame.cells().filter(square => before.patches().all(patch => patch.square != square))
  if bare.is_empty() { return }
  carried = bench.puzzle.cells()
    .filter(cell => before.piece_with(cell).any(other => frame.has(before.square_of(other))))
  held = bare[Int(start) % bare.size]
  bench.press(Point.middle_of(held))
  expect_as_in_the_model(edit bench, carried, held, moves)
  expect not bench.can_turn()
}

test "so does the drag of one piece" (
  which: u8,
  tosses: (Toss, Toss?, Toss?),
  start: u8,
  moves: List<Move>,
) {
  set_time_limit(120s)
  var bench = with_a_pile_of_scraps(which, tosses, [])
  held = bench.work.square_of(bench.work.lay.key_at(Int(start) % bench.work.lay.size))
  bench.press(Point.middle_of(held))
  carried = bench.work.piece_with(bench.chosen else panic("nothing is held"))
  expect_as_in_the_model(edit bench, carried, held, moves)
}

// The Darn's mat is 7 squares deep, from -1 to 5, and ends at 6 on the right.
test "pieces stop together at the mat's edge, and aren't turned if they're too long for it"
    with test_tabs {
  tab = open_tab("/")
  cut_the_corner(tab)
  swipe(tab, [(-8.5, 0.5), (-3.5, 0.5)])
  swipe(tab, [(-3.5, 2.5), (4.5, 2.5)])
  expect spans(tab) == [[-4, 0, 5, 5], [4, 2, 2, 2]]
  hold(tab, 2.5, 2.5)
  tab.press("r")
  expect spans(tab) == [[-4, 0, 5, 5], [4, 2, 2, 2]]
  go_to(tab, 6.5, 5.5)
  tab.pointer_up()
  tab.reload()
  expect spans(tab) == [[-3, 1, 5, 5], [5, 3, 2, 2]]
}
