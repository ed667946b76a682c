fn laid(turn: Turn, x: Int, y: Int) -> Placement { Placement { turn, shift: Cell { x, y } } }

fn judged(threads: Str, other: Placement) -> Match {
  sett = Sett.parse(threads) else panic("the test's sett is miswritten")
  sett.judge(Placement {}, other)
}

const two_stripes = "pppppprrrrpppppp cccccccccccccccc"
const one_way = "pppppppppppppppp cccccccccccccccc bbbbbbbbbbbbbbbb"

test "a piece matches when it has slid by whole repeats" {
  expect judged(two_stripes, laid(:upright, 4, -2)) == :perfect
  expect judged(two_stripes, laid(:upright, 1, 0)) == :colors_break
  expect judged(two_stripes, laid(:upright, 0, -1)) == :colors_break
  expect judged(two_stripes, laid(:upright, 1, 1)) == :colors_break
  expect judged(one_way, laid(:upright, -3, 6)) == :perfect
  expect judged(one_way, laid(:upright, 2, 0)) == :colors_break
}

test "a quarter turn breaks the weave, even where the colors go on" {
  expect judged(two_stripes, laid(:quarter, 0, 0)) == :weave_breaks
  expect judged(two_stripes, laid(:three_quarters, 2, 2)) == :weave_breaks
}

test "a half turn matches only if the sett reads the same backward" (x: i8, y: i8) {
  expect judged(two_stripes, laid(:half, 2, 4)) == :perfect
  expect judged(two_stripes, laid(:half, 3, 4)) == :colors_break
  expect judged(one_way, laid(:half, x, y)) == :colors_break
}

test "a thread that's off center tells a half turn from none" {
  expect judged("pprrpppppppppppp cccccccccccccccc", laid(:half, 0, 0)) == :colors_break
}

expect Sett.parse("") is none
expect Sett.parse("ppp") is none
expect Sett.parse("ppppppppppppppxx") is none
