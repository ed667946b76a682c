import ./cloths { Cloth }

fn parsed(remnant: Str, finished: Str) -> Puzzle? {
  Puzzle.parse(remnant, finished, Cloth.shepherd.sett())
}

test "the target is counted from the solution" {
  puzzle = parsed("aaa. a.ab aaa.", "aaa aba aaa") else panic("it should be solved")
  expect puzzle.target == 2 and puzzle.side == 3 and puzzle.cells().size == 9
  expect puzzle.uncut(Placement {}).pieces().size == 1
}

test "a letter that's used for two separate scraps counts as two pieces" {
  puzzle = parsed("aa..b aaa.. aa..b", "aab aaa aab") else panic("it should be solved")
  expect puzzle.target == 3
}

test "a solution that breaks a rule makes no puzzle" {
  expect parsed("aaab a.a. aaa.", "aaa aba aaa") is none
  expect parsed("aaa a.a aaa", "aaa aaa aaa") is none
}

test "a capital letter is a half turn" {
  remnant = "aaa.bb aa..b. a....."
  puzzle = parsed(remnant, "aaa aaB aBB") else panic("it should be solved")
  expect puzzle.solution.lay[Cell { x: 4, y: 0 }]
    == Placement { turn: :half, shift: Cell { x: 6, y: 2 } }
  expect parsed(remnant, "aaa aab abb") is none
}
