import ./grid { Turn }
import ./sketch

fn at(x: Int, y: Int) -> Cell { Cell { x, y } }
fn east_of(x: Int, y: Int) -> Edge { Edge.between(at(x, y), at(x + 1, y)) }

fn uncut(shape: Str) -> Work {
  Work(Map.of(sketch.letters(shape).keys(), cell => (cell, Placement {})))
}

fn sizes(work: Work) -> List<Int> { work.pieces().map(piece => piece.size) }

test "a cut frees a piece only once it goes right across" {
  var work = uncut("xxx xxx")
  work.cut(east_of(0, 0))
  expect sizes(work) == [6]
  work.cut(east_of(0, 1))
  expect sizes(work) == [2, 4]
}

test "a ring of cloth takes two cuts to part" {
  var work = uncut("xxx x.x xxx")
  work.cut(east_of(0, 0))
  expect sizes(work) == [8]
  work.cut(east_of(1, 2))
  expect sizes(work) == [4, 4]
}

test "cutting beside the cloth or in a hole does nothing" {
  var work = uncut("xxx x.x xxx")
  for line in [east_of(2, 0), east_of(-1, 0), east_of(0, 1), east_of(7, 7)] { work.cut(line) }
  expect work.cuts.is_empty()
}

test "a piece is cut where it lies now" {
  var work = uncut("xxx")
  work.move(at(0, 0), Placement { turn: :quarter, shift: at(5, 5) })
  work.cut(Edge.between(at(5, 6), at(5, 7)))
  expect work.cuts.keys() == [east_of(1, 0)]
}

test "the shears go through every layer" {
  var work = uncut("xx.xx")
  work.move(at(3, 0), Placement { shift: at(-3, 0) })
  work.cut(east_of(0, 0))
  expect sizes(work) == [1, 1, 1, 1]
}

test "the needle goes through every layer, whichever way each one lies" {
  var work = uncut("xx.xx")
  for x in [0, 3] { work.cut(east_of(x, 0)) }
  for x in [3, 4] {
    work.move(at(x, 0), Placement.putting(at(4, 0), at(0, 0), :half))
  }

  work.mend(east_of(0, 0))
  expect sizes(work) == [2, 2]
}

test "a cut is mended only while its two sides lie as they were woven" {
  var work = uncut("xx")
  work.cut(east_of(0, 0))
  work.move(at(1, 0), Placement.putting(at(1, 0), at(1, 0), :half))
  work.mend(east_of(0, 0))
  expect sizes(work) == [1, 1]
  work.move(at(1, 0), Placement {})
  work.mend(east_of(0, 0))
  expect sizes(work) == [2]
}

test "a piece reaches into an area by any one cell, wherever the rest of it lies" {
  var work = uncut("xxx.xx.x")
  work.move(at(7, 0), Placement.putting(at(7, 0), at(3, 1), :half))
  expect Set.of(work.reaching_into(Area { first: at(2, 0), last: at(3, 1) }))
    == Set.of([at(0, 0), at(1, 0), at(2, 0), at(7, 0)])
  expect work.reaching_into(Area { first: at(6, 0), last: at(9, 9) }) == []
}

test "pieces that lie different ways round are shifted as one" {
  var work = uncut("xx.xx.x")
  work.move(at(3, 0), Placement.putting(at(3, 0), at(0, 2), :quarter))
  work.shift([at(0, 0), at(1, 0), at(3, 0), at(4, 0)], Placement {
    turn: :quarter,
    shift: at(5, 5),
  })

  expect work.patches().map(patch => patch.square)
    == [at(5, 5), at(5, 6), at(3, 5), at(2, 5), at(6, 0)]
  expect work.patches().map(patch => patch.placement.turn)
    == [:quarter, :quarter, :half, :half, :upright]
}

type Small = Int where 0 <= it <= 3
type Step = cut(Small, Small, Bool) | mend(Small, Small, Bool) | move(u8, Turn, Small, Small)

fn line_at(x: Int, y: Int, is_level: Bool) -> Edge {
  if is_level { Edge.between(at(x, y), at(x, y + 1)) } else { east_of(x, y) }
}

// Gives each cell a number, and spreads the lowest across every uncut edge until nothing changes.
fn count_pieces_slowly(work: Work) -> Int {
  cells = work.lay.keys()
  var numbers = List.filled_by(cells.size, index => index)
  for _ in cells {
    for i, a in cells {
      for j, b in cells {
        is_beside = (a.x - b.x).abs() + (a.y - b.y).abs() == 1
        is_cut =
          work.cuts.has(Edge { first: a, second: b }) or work.cuts.has(Edge { first: b, second: a })
        if is_beside and not is_cut { numbers[i] = min(numbers[i], numbers[j]) }
      }
    }
  }

  Set.of(numbers).size
}

test "the pieces are those that a slow count finds, whatever is done" (steps: List<Step>) {
  var work = uncut("xxx. x.xx xxxx")
  for step in steps {
    match step {
      :cut(x, y, is_level) => work.cut(line_at(x, y, is_level))
      :mend(x, y, is_level) => work.mend(line_at(x, y, is_level))
      :move(index, turn, x, y) => {
        held = copy work.lay.key_at(Int(index) % work.lay.size)
        work.move(held, Placement.putting(held, at(x, y), turn))
      }
    }
  }

  expect work.pieces().size == count_pieces_slowly(work)
  expect sizes(work).sum() == 10
}
