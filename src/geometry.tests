fn at(east: Coordinate, north: Coordinate, height: Coordinate = 0) -> Point {
  Point { east, north, height }
}

const tolerance = Tolerance { horizontal: 50, vertical: 80 }

test "the tolerance is a circle, and includes its edge" {
  expect agree(at(0, 0), at(30, -40), tolerance)
  expect not agree(at(0, 0), at(31, -40), tolerance)
}

test "heights have a tolerance of their own" {
  expect agree(at(0, 0), at(50, 0, 80), tolerance)
  expect not agree(at(0, 0), at(0, 0, each(81, -81)), tolerance)
}

test "the farthest points can be compared" {
  (low, high) = (at(-max_coordinate, -max_coordinate), at(max_coordinate, max_coordinate))
  expect not agree(low, high, tolerance)
  expect distance(low, high) == 282_842_712_475
}

expect distance(at(1, 1), at(4, 5, 900)) == 5
expect mean([at(0, -10, 5), at(1, -11, 5), at(1, -11, 8)]) == at(1, -11, 6)
expect median([at(1, 9, 5), at(900, 8, 6), at(2, -900, 4)]) == at(2, 8, 5)
expect median([at(0, 0), at(80, 0)]) == at(0, 0)
expect metres(-50) == "-0.050"
