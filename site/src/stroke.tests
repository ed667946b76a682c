import ./paths

fn traced(points: [(F64, F64)]) -> Text {
  var stroke = Stroke(Point { x: points[0].0, y: points[0].1 })
  for (x, y) in points[1..] { stroke.follow(Point { x, y }) }
  paths.lines(stroke.lines())
}

test "a wobbly staircase keeps to the threads" {
  expect traced([(0.2, -0.1), (0.9, 0.4), (1.3, 1.1), (2.1, 0.6)]) == "M0 0h1M1 0v1M1 1h1"
}

test "a quick hand leaves no gaps, in any direction" {
  expect traced([(3.0, 1.0), (0.0, 1.0), (0.0, -1.0)]) == "M2 1h1M1 1h1M0 1h1M0 0v1M0 -1v1"
}

test "going back along a stroke takes its steps back, even the first" {
  expect traced([(0.0, 0.0), (3.0, 0.0), (1.0, 0.0)]) == "M0 0h1"
  expect traced([(0.3, 0.0), (3.0, 0.0), (0.3, 0.0)]) == ""
}

test "a click takes one line, unless it's on a corner or in the middle of a square" {
  expect traced([(2.4, 1.1)]) == "M2 1h1"
  expect traced([(1.9, 0.6)]) == "M2 0v1"
  expect traced([(2.0, 1.05)]) == ""
  expect traced([(2.45, 1.45)]) == ""
}
