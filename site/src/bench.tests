import ./book
import ./hand { corner, lift, plain_darn, swipe, with_corner_cut }

test "the shears stay in hand until a piece comes free, which is then chosen" {
  var bench = plain_darn()
  swipe(edit bench, (-4.0, 2.0), (-4.0, 3.0))
  expect bench.tool == :cut and bench.work.cuts.size == 1
  swipe(edit bench, (-4.0, 3.0), (-4.0, 4.0))
  expect bench.tool == :move and bench.work.piece_with(corner).any(cell => cell == bench.chosen)
}

test "undoing a cut brings back the shears, and undoing a move doesn't" {
  var bench = with_corner_cut()
  swipe(edit bench, (-3.5, 2.5), (1.5, 2.5))
  bench.undo()
  expect bench.tool == :move
  bench.undo()
  expect bench.tool == :cut
}

test "a gesture that's interrupted leaves no trace" {
  var bench = with_corner_cut()
  before = copy bench.work
  bench.press(Point { x: -3.5, y: 2.5 })
  bench.drag(Point { x: 2.5, y: 2.5 })
  bench.turn()
  bench.choose_tool(:cut)
  bench.release()
  bench.press(Point { x: -8.0, y: 0.0 })
  bench.drag(Point { x: -8.0, y: 5.0 })
  bench.undo()
  bench.release()
  expect bench.work == before
  bench.undo()
  expect bench.work == plain_darn().work and not bench.history.can_undo()
}

type Step =
  | press(i8, i8)
  | drag(i8, i8)
  | release
  | cancel
  | turn
  | choose(Tool)
  | undo
  | redo
  | start_over

fn point_near_mat(x: i8, y: i8) -> Point { Point { x: F64(x) / 9.0 - 2.0, y: F64(y) / 18.0 + 2.5 } }

test "whatever the hand does, all of the cloth stays on the mat" (which: u8, steps: List<Step>) {
  var bench = Bench(book.remnants[Int(which) % book.remnants.size].puzzle())
  start = copy bench.work
  for step in steps {
    match step {
      :press(x, y) => bench.press(point_near_mat(x, y))
      :drag(x, y) => {
        before = (copy bench.work, bench.traced_lines())
        would_follow = bench.would_follow(point_near_mat(x, y))
        bench.drag(point_near_mat(x, y))
        expect would_follow or (bench.work, bench.traced_lines()) == before
      }
      :release => bench.release()
      :cancel => bench.cancel()
      :turn => bench.turn()
      :choose(tool) => bench.choose_tool(tool)
      :undo => bench.undo()
      :redo => bench.redo()
      :start_over => bench.start_over()
    }

    expect bench.work.patches().all(patch => bench.mat.area.has(patch.square))
    expect bench.work.lay.keys() == start.lay.keys()
  }

  bench.cancel()
  while bench.history.can_undo() { bench.undo() }
  expect bench.work == start
}

type Across = Int where 0 <= it <= 4

// Each of these is a whole gesture, at a place where it's likely to do something.
type Act =
  | slice(Tool, Across)
  | carry(u8, Across)
  | carry_and_give_up(u8, Across)
  | turn
  | start_over
  | undo
  | redo

test "undo and redo walk along a plain list of how the cloth has lain" (acts: List<Act>) {
  var bench = with_corner_cut()
  var versions: List<Work> = [plain_darn().work, bench.work], at = 1
  for act in acts {
    match act {
      :slice(tool, y) => {
        bench.choose_tool(tool)
        swipe(edit bench, (-9.0, F64(y)), (5.0, F64(y)))
      }
      :carry(which, x) => {
        lift(edit bench, which, x)
        bench.release()
      }
      :carry_and_give_up(which, x) => {
        lift(edit bench, which, x)
        bench.turn()
        bench.cancel()
        expect bench.work == versions[at]
      }
      :turn => bench.turn()
      :start_over => bench.start_over()
      :undo => {
        bench.undo()
        at = max(at - 1, 0)
      }
      :redo => {
        bench.redo()
        at = min(at + 1, versions.size - 1)
      }
    }

    if act is not :undo | :redo and bench.work != versions[at] {
      at += 1
      versions.truncate(at)
      versions.push(bench.work)
    }

    expect bench.work == versions[at]
    expect bench.history.can_undo() == (at > 0)
    expect bench.history.can_redo() == (at < versions.size - 1)
  }
}

type Rework =
  | unpick
  | sew_up
  | slice(Tool, Across)
  | slide(Across)
  | spin
  | start_over
  | undo
  | redo

test "an unpicked rug stays so until it's sewn up, or changed by anything but a cut" (
  acts: List<Rework>,
) {
  puzzle = book.remnants[0].puzzle()
  var bench = Bench(puzzle, saved: puzzle.solution), is_unpicked = true
  bench.unpick()
  for act in acts {
    before = copy bench.work
    match act {
      :unpick => {
        if not puzzle.inspect(before).is_perfect() { continue }
        bench.unpick()
      }
      :sew_up => bench.sew_up()
      :slice(tool, y) => {
        bench.choose_tool(tool)
        swipe(edit bench, (0.0, F64(y)), (5.0, F64(y)))
      }
      :slide(x) => {
        lift(edit bench, 0, x)
        bench.drag(Point.middle_of(Cell { x: x % 2, y: 0 }))
        bench.release()
      }
      :spin => {
        bench.choose_tool(:move)
        bench.press(Point { x: 2.5, y: 2.5 })
        for _ in 0..4 { bench.turn() }
        bench.release()
      }
      :start_over => bench.start_over()
      :undo => bench.undo()
      :redo => bench.redo()
    }

    is_unpicked = match act {
      :unpick => true
      :sew_up => false
      :slice(:cut, _) => is_unpicked
      else => is_unpicked and bench.work == before
    }

    expect bench.is_unpicked == is_unpicked
    expect not is_unpicked or puzzle.inspect(bench.work).is_perfect()
  }
}
