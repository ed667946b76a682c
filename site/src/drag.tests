// The drag of one piece, and then the rules that it shares with a shift. What's only true of a
// shift is in shift.tests.
import random
import test_tabs { css, open_tab }
import ./bench { Bench }
import ./book
import ./hand { corner, lift, with_corner_cut }
import ./helpers {
  Toss, cursor_shown, cut_the_corner, figures, go_to, hold, press_all, slit, span, swipe, tossed,
}

test "a drag moves one piece by whole squares, and is one step to undo" {
  var bench = with_corner_cut()
  before = copy bench.work
  bench.press(Point { x: -3.9, y: 2.5 })
  bench.drag(Point { x: -1.0, y: 0.0 })
  bench.drag(Point { x: 1.3, y: 2.9 })
  bench.release()
  expect bench.work.square_of(corner) == Cell { x: 1, y: 2 }
  expect bench.work.square_of(Cell { x: 0, y: 0 }) == Cell { x: -9, y: 0 }
  bench.undo()
  expect bench.work == before
  bench.redo()
  expect bench.work.square_of(corner) == Cell { x: 1, y: 2 }
}

test "a tap turns a piece about the square that's tapped, and a short drag doesn't" {
  var bench = with_corner_cut()
  hand.swipe(edit bench, (-3.5, 2.5), (-3.1, 2.5))
  expect bench.work.lay[corner].turn == :upright
  hand.swipe(edit bench, (-3.5, 2.5), (-3.4, 2.5))
  expect bench.work.lay[corner] == Placement.putting(corner, Cell { x: -4, y: 2 }, :quarter)
}

test "a small piece is picked from on top of a large one" {
  var bench = with_corner_cut()
  hand.swipe(edit bench, (-8.5, 0.5), (-4.5, 2.5))
  bench.press(Point { x: -3.5, y: 2.5 })
  expect bench.chosen == corner
}

// Saved work that's off the mat isn't believed, so it would be lost at the next visit.
test "every remnant stays on the mat when it's pushed into any corner, at any turn" {
  for remnant in book.remnants {
    var bench = Bench(remnant.puzzle())
    lift(edit bench, 0, 0)
    for (x, y) in [(-99.0, -99.0), (99.0, -99.0), (99.0, 99.0), (-99.0, 99.0)] {
      for _ in 0..4 {
        bench.drag(Point { x: -x, y: -y })
        bench.drag(Point { x, y })
        expect bench.work.patches().all(patch => bench.mat.area.has(patch.square))
        bench.turn()
        expect bench.work.patches().all(patch => bench.mat.area.has(patch.square))
      }
    }
  }
}

test "a piece is cut off, carried and turned" with test_tabs {
  tab = open_tab("/")
  swipe(tab, [(-9.0, 1.0), (-4.0, 1.0)])
  expect figures(tab) == ["2", "2", "£75"]
  expect tab.attribute("Move", "aria-pressed") == "true"
  swipe(tab, [(-6.5, 0.5), (2.5, 2.5)])
  expect span(tab, 1) == [0, 2, 5, 1] and span(tab, 0) == [-9, 1, 7, 4]
  swipe(tab, [(2.5, 2.5)])
  expect span(tab, 1) == [2, 0, 1, 5]
  tab.click("Turn")
  expect span(tab, 1) == [0, 2, 5, 1]
}

test "a second finger does nothing, and an interrupted touch puts the piece back" with test_tabs {
  tab = open_tab("/")
  cut_the_corner(tab)
  tab.finger_down(css("#table"), -3.5, 2.5)
  tab.finger_move(css("#table"), 0.5, 0.5)
  tab.finger_down(css("#table"), -8.5, 0.5, finger: 2)
  tab.finger_move(css("#table"), -7.5, 1.5, finger: 2)
  tab.finger_up(finger: 2)
  expect span(tab, 1) == [0, 0, 2, 2] and span(tab, 0) == [-9, 0, 5, 5]
  tab.cancel_touch()
  expect span(tab, 1) == [-4, 2, 2, 2]
}

test "Space puts a piece down without turning it" with test_tabs {
  tab = open_tab("/")
  press_all(tab, "m space space")
  expect tab.is_disabled("Undo") and tab.is_enabled("Turn")
}

test "a piece can be turned while it's carried, and Escape takes all of that back" with test_tabs {
  tab = open_tab("/")
  tab.press("m")
  hold(tab, -6.5, 1.5)
  tab.press("r")
  expect span(tab, 0)[2..] == [5, 7]
  tab.press("escape")
  tab.pointer_up()
  expect span(tab, 0) == [-9, 0, 7, 5] and tab.is_disabled("Undo")
}

test "the arrows go on from where turns have slid a piece" with test_tabs {
  tab = open_tab("/")
  press_all(tab, "m space r r r r")
  expect span(tab, 0) == [-4, 1, 7, 5]
  press_all(tab, "left left space")
  expect span(tab, 0) == [-6, 1, 7, 5]
  tab.click("Undo")
  expect span(tab, 0) == [-9, 0, 7, 5]
}

test "the mouse goes on from where turns have slid a piece" with test_tabs {
  tab = open_tab("/")
  tab.press("m")
  hold(tab, -8.5, 0.5)
  press_all(tab, "r r r r")
  expect span(tab, 0) == [-4, 1, 7, 5]
  go_to(tab, -8.48, 0.5)
  expect span(tab, 0) == [-4, 1, 7, 5]
  go_to(tab, -7.5, 0.5)
  tab.pointer_up()
  expect span(tab, 0) == [-3, 1, 7, 5]
}

test "at the mat's edge a piece waits for the pointer, unless it's been turned" with test_tabs {
  (keys, wanted) = each(("", [-10, 0, 7, 5]), ("r r", [-9, 0, 7, 5]))
  tab = open_tab("/")
  tab.press("m")
  hold(tab, -5.5, 2.5)
  press_all(tab, keys)
  go_to(tab, -9.5, 2.5)
  go_to(tab, -8.5, 2.5)
  tab.pointer_up()
  expect span(tab, 0) == wanted
}

test "the cursor stays with a piece that's been turned, but only in that drag" with test_tabs {
  tab = open_tab("/")
  press_all(tab, "m space r r r r space")
  expect span(tab, 0) == [-4, 1, 7, 5] and cursor_shown(tab) == "-3.5, 1.5"
  press_all(tab, "space down down down up space")
  expect span(tab, 0) == [-4, 1, 7, 5] and cursor_shown(tab) == "-3.5, 3.5"
}

table Arrow | x: Int | y: Int {
  left      | -1     | 0
  right     | 1      | 0
  up        | 0      | -1
  down      | 0      | 1
}

// The Darn's mat runs from -10, -1 to 7, 6. Runs of one arrow push the cloth against its edges.
test "once the keys have turned cloth, an arrow moves it a square if there's room, and Space none"
    with test_tabs {
  set_time_limit(120s)
  var rng = random.new(each(1, 2, 3))
  tab = open_tab("/")
  if each("one piece", "a shift") == "a shift" {
    cut_the_corner(tab)
    swipe(tab, [(-3.5, 2.5), (3.5, 0.5)])
    press_all(tab, "right ".repeat(9) + "down ".repeat(4))
  }

  piece = tab.count(css(".piece")) - 1
  press_all(tab, "m space " + "{Arrow.all[rng.below(4)].name} ".repeat(6))
  for round in 0..6 {
    if round == 0 or rng.below(2) == 0 { tab.press("r") }
    arrow = Arrow.all[rng.below(4)]
    var wanted = span(tab, piece)
    for _ in 0..=rng.below(6) {
      tab.press(arrow.name)
      wanted[0] = (wanted[0] + arrow.x).clamp(-10, 7 - wanted[2])
      wanted[1] = (wanted[1] + arrow.y).clamp(-1, 6 - wanted[3])
      expect span(tab, piece) == wanted
    }
  }

  tab.press("r")
  shown = span(tab, piece)
  tab.press("space")
  expect span(tab, piece) == shown and tab.count(css("#table.busy")) == 0
}

// A plain model, which knows the carried cloth only by its squares, and moves it a square at a
// time.
data Bundle { squares: List<Cell>, held: Cell, turns: Int = 0 }

fn Bundle.slide(edit self, way: Cell) {
  @squares = @squares.map(square => square.plus(way))
  @held = @held.plus(way)
}

fn Bundle.push_onto(edit self, mat: Area) {
  while @squares.any(square => square.x < mat.first.x) { @slide(Cell { x: 1, y: 0 }) }
  while @squares.any(square => square.x > mat.last.x) { @slide(Cell { x: -1, y: 0 }) }
  while @squares.any(square => square.y < mat.first.y) { @slide(Cell { x: 0, y: 1 }) }
  while @squares.any(square => square.y > mat.last.y) { @slide(Cell { x: 0, y: -1 }) }
}

fn Bundle.turn(edit self, mat: Area) {
  squares = @squares.map(square => Cell {
    x: @held.x - (square.y - @held.y),
    y: @held.y + square.x - @held.x,
  })

  var turned = Bundle { squares, held: @held, turns: @turns + 1 }
  turned.push_onto(mat)
  if turned.squares.all(square => mat.has(square)) { self = turned }
}

// The pointer goes to a square, steps to a neighboring one, or stirs inside its own.
type Move = go(i8, i8) | step(Turn) | stir | turn

// Makes the moves with the cloth that's just been taken hold of, and lets go.
fn expect_as_in_the_model(edit bench: Bench, carried: [Cell], held: Cell, moves: [Move]) {
  (before, frame) = (copy bench.work, Area.of_size(bench.puzzle.side, bench.puzzle.side))
  left_laid = Set.of(
    before.lay.keys().filter(cell => frame.has(before.square_of(cell)) and not carried.has(cell))
  )
  var model = Bundle { squares: carried.map(cell => before.square_of(cell)), held }, pointer = held
  for move in moves {
    square = match move {
      :go(x, y) => Cell { x: Int(x) / 8, y: Int(y) / 8 }
      :step(way) => pointer.plus(way.apply(Cell { x: 1, y: 0 }))
      :stir | :turn => pointer
    }

    if move is :turn {
      bench.turn()
      model.turn(bench.mat.area)
    } else {
      point = Point.middle_of(square).minus(Point { x: 0.3, y: -0.3 })
      if bench.would_follow(point) { bench.drag(point) }

      // The cloth makes for the pointer until it's turned, and after that goes as far as it does.
      model.slide(square.minus(if model.turns == 0 { model.held } else { pointer }))
      model.push_onto(bench.mat.area)
      pointer = square
    }

    expect carried.map(cell => bench.work.square_of(cell)) == model.squares
    expect Set.of(bench.survey().laid.map(patch => patch.cell)) == left_laid
    expect bench.settled_work() == before
  }

  bench.release(taps: false)
  expect carried.map(cell => bench.work.square_of(cell)) == model.squares
  expect bench.work.cuts == before.cuts
  for cell, was in before.lay {
    expect if carried.has(cell) {
      Int(bench.work.lay[cell].turn) == (Int(was.turn) + model.turns) % 4
    } else {
      bench.work.lay[cell] == was
    }
  }

  expect bench.history.can_undo() == (bench.work != before)
  var undone = copy bench
  undone.undo()
  expect undone.work == before and not undone.history.can_undo()
}

fn with_a_pile_of_scraps(which: u8, tosses: (Toss, Toss?, Toss?), slits: [u8]) -> Bench {
  puzzle = book.remnants[Int(which) % book.remnants.size].puzzle()
  mat = Mat.for_puzzle(puzzle)
  var work = slit(tossed(puzzle, [tosses.0, tosses.1 else tosses.0, tosses.2 else tosses.0]), slits)
  for piece in work.pieces() {
    mat.lay(edit work, piece[0], work.square_of(piece[0]), work.lay[piece[0]].turn)
  }

  var bench = Bench(puzzle, saved: work)
  bench.choose_tool(:move)
  bench
}

test "the drag of one piece does what a plain model does, from any pile of scraps" (
  which: u8,
  tosses: (Toss, Toss?, Toss?),
  start: u8,
  moves: List<Move>,
) {
  set_time_limit(120s)
  var bench = with_a_pile_of_scraps(which, tosses, [])
  held = bench.work.square_of(bench.work.lay.key_at(Int(start) % bench.work.lay.size))
  bench.press(Point.middle_of(held))
  carried = bench.work.piece_with(bench.chosen else panic("nothing is held"))
  expect_as_in_the_model(edit bench, carried, held, moves)
}

test "a shift does what a plain model does, from any pile of scraps" (
  which: u8,
  tosses: (Toss, Toss?, Toss?),
  slits: List<u8>,
  start: u8,
  moves: List<Move>,
) {
  set_time_limit(120s)
  var bench = with_a_pile_of_scraps(which, tosses, slits)
  (before, frame) = (copy bench.work, Area.of_size(bench.puzzle.side, bench.puzzle.side))
  bare = frame.cells().filter(square => before.patches().all(patch => patch.square != square))
  if bare.is_empty() { return }
  carried = bench.puzzle.cells()
    .filter(cell => before.piece_with(cell).any(other => frame.has(before.square_of(other))))
  held = bare[Int(start) % bare.size]
  bench.press(Point.middle_of(held))
  expect_as_in_the_model(edit bench, carried, held, moves)
  expect not bench.can_turn()
}
