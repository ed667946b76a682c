type Near = Int where -9 <= it <= 9

// This tries each slide in turn.
test "cloth is slid as little as keeps it on the mat, and is only refused if no slide would" (
  first: (Near, Near),
  others: List<(Near, Near)>,
  turn: Turn,
  shift: (Near, Near),
) {
  mat = Mat { area: Area.of_size(17, 7), home: Placement {} }
  squares = (others + [first]).map(((x, y)) => Cell { x, y: y / 2 })
  wanted = Placement { turn, shift: Cell { x: shift.0, y: shift.1 } }
  least = mat.area.grown(20)
    .cells()
    .map(place => Placement { turn, shift: place })
    .filter(motion => squares.all(square => mat.area.has(motion.square_of(square))))
    .min_by(motion => (motion.shift.x - shift.0).abs() + (motion.shift.y - shift.1).abs())

  expect mat.nearest_motion(squares, wanted) == least
}
