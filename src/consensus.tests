import ./geometry { Coordinate }

const tolerance = Tolerance { horizontal: 30, vertical: 60 }

fn along_a_line(eastings: [Coordinate]) -> List<Measurement> {
  List.filled_by(eastings.size, fix => Measurement {
    fix,
    point: Point { east: eastings[fix], north: 0, height: 0 },
  })
}

fn outcome(eastings: [Coordinate], quorum: Quorum = 2) -> Text {
  match judge(along_a_line(eastings), tolerance, quorum) {
    :confirmed(point, accepted) => "{point.east} from {accepted.size}"
    :too_few => "too few"
    :disputed => "disputed"
    :held_back(_, _, _) => "held back"
  }
}

test "fixes that agree are averaged, once there are enough" {
  expect outcome([]) == "too few"
  expect outcome([0]) == "too few"
  expect outcome([0, 30]) == "15 from 2"
  expect outcome([0, 31]) == "disputed"
  expect outcome([0, 30], quorum: 3) == "too few"
  expect outcome([0, 30, 900], quorum: 3) == "disputed"
}

test "a lone false fix is left out of the mean" {
  expect outcome([900, 0, 10]) == "5 from 2"
  expect outcome([900, 0, 10, -400, 20]) == "10 from 3"
}

test "a pair among as many strays may agree by chance" {
  expect outcome([900, 0, 10, -400]) == "disputed"
}

test "a second cluster blocks the first until it's outnumbered two to one" {
  expect outcome([0, 0, 500, 500]) == "disputed"
  expect outcome([0, 0, 0, 500, 500]) == "disputed"
  expect outcome([0, 0, 0, 0, 500, 500]) == "0 from 4"
}

test "a fix between two clusters doesn't join them" {
  expect outcome([0, 25, 50]) == "disputed"
  expect outcome([0, 0, 25, 50, 50]) == "disputed"
  expect outcome([0, 0, 25, 25, 50, 50]) == "disputed"
}

test "an unsteady fix confirms nothing, and counts against a majority" {
  var measurements = along_a_line([0, 0, 0, 900])
  measurements[0].is_steady = false
  expect judge(measurements[..2], tolerance, 2) == :disputed
  expect judge(measurements[..3], tolerance, 2) is :confirmed(_, [_, _])
  expect judge(measurements, tolerance, 2) == :disputed
}

type Step = Int where 0 <= it <= 5

test "the order of the fixes doesn't matter" (steps: List<Step>) {
  eastings: List<Coordinate> = steps.map(step => step * 12)
  expect outcome(eastings) == outcome(eastings.sorted())
  expect outcome(eastings) == outcome(eastings.reversed())
}

test "of two separate clusters, one is chosen whole or neither is" {
  (west, east) = (each(0..7), each(0..7))
  eastings: List<Coordinate> = List.filled(west, 0) + List.filled(east, 31)
  expected = if west >= 2 and west >= 2 * east {
    "0 from {west}"
  } else if east >= 2 and east >= 2 * west {
    "31 from {east}"
  } else if west + east < 2 {
    "too few"
  } else {
    "disputed"
  }

  expect outcome(eastings) == expected
}
