import random
import ./bench { Bench }
import ./book
import ./hand { drag_between, plain_darn, snip, swipe }
import ./helpers { Toss, as_in_the_book, slit, tossed }
import ./mat { Mat }
import ./point { Point }

// Does as the chalk says, with the tools that it's handed, and by what a player can see.
fn follow(edit bench: Bench, seed: u8) {
  guide = copy bench.guide else panic("nothing is chalked")
  var cuts = bench.chalked_cuts(), rng = random.new(seed)
  rng.shuffle(edit cuts)
  for cut in cuts {
    expect bench.tool == :cut
    snip(edit bench, cut)
  }

  expect bench.tool == :move and bench.guide == guide
  held = bench.chosen else panic("no piece is chosen")
  expect Set.of(bench.work.piece_with(held)) == Set.of(guide.piece.cells)
  pressed = bench.work.square_of(held)
  bench.press(Point.middle_of(pressed))
  for _ in 0..Int(guide.turn_left(bench.work, bench.puzzle.sett)) { bench.turn() }
  corner = Area.around(guide.piece.cells.map(cell => bench.work.square_of(cell))).first
  way = Area.around(guide.piece.squares()).first.minus(corner)
  bench.drag(Point.middle_of(pressed.plus(way)))
  expect bench.guide == guide
  bench.release()
  expect bench.guide is none
}

// Between pieces the page is reloaded, with the cells in another order.
fn expect_a_kept_promise(puzzle: Puzzle, start: Work, seed: u8) {
  var work = start, promised = puzzle.cells().size, rng = random.new(seed)
  while not puzzle.inspect(work).is_perfect() {
    var cells = work.lay.keys()
    rng.shuffle(edit cells)
    var bench =
      Bench(puzzle, saved: Work(Map.of(cells, cell => (cell, work.lay[cell])), cuts: work.cuts))
    bench.guide_from_here()
    expect bench.work == work and not bench.history.can_undo()
    count = bench.guide?.promised else panic("nothing is chalked")
    expect count <= promised
    promised = count
    follow(edit bench, seed)
    work = copy bench.work
  }

  expect work.pieces().size == promised
  expect Survey.of(puzzle, start).laid.all(patch => work.patches().has(patch))
}

// Whether "From here" has to be on for this work, which also has to be one that a player could
// reach.
fn is_promising(puzzle: Puzzle, work: Work) -> Bool {
  survey = Survey.of(puzzle, work)
  mat = Mat.for_puzzle(puzzle)
  work.patches().all(patch => mat.area.has(patch.square))
    and puzzle.inspect(work).doubled.is_empty()
    and survey.pattern is not none
    and not is_dead_end(survey)
}

test "the promise is kept wherever a whole remnant is laid over the square" {
  set_time_limit(120s)
  puzzle = book.remnants[each(0..book.remnants.size)].puzzle()
  middle = Area.around(puzzle.cells()).middle()
  var tried = 0
  for turn in Turn.all {
    for square in Area.of_size(puzzle.side, puzzle.side).cells() {
      work = puzzle.uncut(Placement.putting(middle, square, turn))
      if not is_promising(puzzle, work) { continue }
      expect_a_kept_promise(puzzle, work, u8.wrap(tried))
      tried += 1
    }
  }

  expect tried > 0
}

test "the promise is kept from any scrap, with any cuts" (
  which: u8,
  toss: Toss,
  slits: List<u8>,
  seed: u8,
) {
  set_time_limit(120s)
  puzzle = book.remnants[Int(which) % book.remnants.size].puzzle()
  work = slit(tossed(puzzle, [toss]), slits)
  if is_promising(puzzle, work) { expect_a_kept_promise(puzzle, work, seed) }
}

// The cuts make scraps that match at two turns, so the hand doesn't always lay one as the book
// does.
test "the promise is kept from a start on the book's solution" (
  which: u8,
  turn: Turn,
  first: u8,
  slits: List<u8>,
  seed: u8,
) {
  set_time_limit(120s)
  puzzle = book.remnants[Int(which) % book.remnants.size].puzzle()
  cell = puzzle.cells()[Int(first) % puzzle.cells().size]
  expect_a_kept_promise(puzzle, slit(as_in_the_book(puzzle, [cell], turn), slits), seed)
}

test "asking From here again partway through a piece never raises the count" (
  which: u8,
  toss: Toss,
  cuts: u8,
  turns: Turn,
) {
  set_time_limit(120s)
  puzzle = book.remnants[Int(which) % book.remnants.size].puzzle()
  work = tossed(puzzle, [toss])
  if not is_promising(puzzle, work) { return }
  var bench = Bench(puzzle, saved: work)
  bench.guide_from_here()
  first = copy bench.guide else panic("nothing is chalked")
  for cut in first.cuts[..min(Int(cuts), first.cuts.size)] { snip(edit bench, cut) }
  for _ in 0..Int(turns) { bench.turn() }
  if Survey.of(puzzle, bench.work).laid != Survey.of(puzzle, work).laid { return }
  bench.guide_from_here()
  expect bench.guide is some(second) and second.promised <= first.promised
}

// The Darn's body is in the frame, with a slit at its top, and the patch hangs from 5, 2 to 7, 4.
fn chalked_darn() -> Bench {
  var bench = plain_darn()
  swipe(edit bench, (-8.0, 0.0), (-8.0, 1.0))
  bench.choose_tool(:move)
  swipe(edit bench, (-8.5, 0.5), (0.5, 0.5))
  bench.guide_from_here()
  bench
}

type Step =
  | cut_on_chalk
  | cut_past_chalk
  | mend_chalk
  | mend_slit
  | move_patch
  | turn_patch
  | move_body
  | carry_and_give_up
  | carry_and_put_back
  | start_over
  | undo
  | redo
  | hint
  | other_tab

test "the chalk of From here stays just while it's followed" (steps: List<Step>) {
  var bench = chalked_darn()
  (guide, patch) = (copy bench.guide, Cell { x: 5, y: 2 })
  expect guide is not none
  for step in steps {
    before = copy bench.work
    on_patch = Point.middle_of(before.square_of(patch))
    bench.choose_tool(match step {
      :cut_on_chalk | :cut_past_chalk => :cut
      :mend_chalk | :mend_slit => :mend
      else => :move
    })

    match step {
      :cut_on_chalk | :mend_chalk => {
        y = if before.cuts.size == 1 { 2.0 } else { 3.0 }
        swipe(edit bench, (5.0, y), (5.0, y + 1.0))
      }
      :cut_past_chalk => swipe(edit bench, (5.0, 3.0), (4.0, 3.0))
      :mend_slit => swipe(edit bench, (1.0, 0.0), (1.0, 1.0))
      :move_patch => drag_between(edit bench, on_patch, Point { x: -5.5, y: 2.5 })
      :turn_patch => drag_between(edit bench, on_patch, on_patch)
      :move_body => swipe(edit bench, (0.5, 0.5), (-1.5, 0.5))
      :carry_and_give_up | :carry_and_put_back => {
        bench.press(Point { x: 0.5, y: 0.5 })
        bench.drag(Point { x: -1.5, y: 0.5 })
        if step == :carry_and_give_up {
          bench.cancel()
        } else {
          bench.drag(Point { x: 0.5, y: 0.5 })
        }

        bench.release()
      }
      :start_over => bench.start_over()
      :undo => bench.undo()
      :redo => bench.redo()
      :hint => bench.show_hint(:some_cuts)
      :other_tab => bench.take_up(bench.puzzle.solution)
    }

    stays = match step {
      :carry_and_give_up | :carry_and_put_back => true
      :cut_on_chalk => before.lay[patch] == Placement {} or bench.work == before
      :move_patch | :turn_patch => before.pieces().size == 2
      :mend_chalk | :redo => bench.work == before
      else => false
    }

    expect bench.guide == if stays { guide } else { none }
    if not stays { return }
  }
}

test "a cut where the chalk used to be rubs it out, if the piece now lies across that line" {
  var bench = chalked_darn()
  swipe(edit bench, (5.0, 2.0), (5.0, 4.0))
  swipe(edit bench, (5.5, 2.5), (5.5, 2.5))
  expect bench.guide is not none
  bench.choose_tool(:cut)
  swipe(edit bench, (5.0, 3.0), (5.0, 4.0))
  expect bench.guide is none
}

test "Redo rubs the chalk out, even if it makes a chalked cut" {
  var bench = chalked_darn()
  swipe(edit bench, (5.0, 2.0), (5.0, 3.0))
  bench.undo()
  bench.guide_from_here()
  expect bench.guide is not none
  bench.redo()
  expect bench.guide is none and bench.work.cuts.size == 2
}

test "From here gives up a drag, and plans from where the cloth lay" {
  var bench = chalked_darn()
  swipe(edit bench, (5.0, 2.0), (5.0, 4.0))
  bench.show_hint(:layout)
  before = copy bench.work
  bench.press(Point { x: 5.5, y: 2.5 })
  bench.drag(Point { x: -5.5, y: 2.5 })
  bench.guide_from_here()
  expect bench.is_idle() and bench.work == before
  expect bench.guide?.promised == 2 and bench.hint == :unasked

  // This time the patch goes back on top of the body, so there's nothing to chalk.
  swipe(edit bench, (5.5, 2.5), (3.5, 0.5))
  bench.show_hint(:layout)
  bench.press(Point { x: 3.5, y: 0.5 })
  bench.drag(Point { x: -5.5, y: 2.5 })
  bench.guide_from_here()
  expect bench.guide is none and bench.hint == :layout
}

test "From here plans from where a carried piece lay, even if no other is laid" {
  var bench = chalked_darn()
  bench.show_hint(:layout)
  before = copy bench.work
  bench.press(Point { x: 0.5, y: 0.5 })
  bench.drag(Point { x: -1.5, y: 0.5 })
  bench.guide_from_here()
  expect bench.is_idle() and bench.work == before and bench.guide?.promised == 2
}
