import server/scenarios
import ./command { expect_csv, rows }
import ./cutting
import ./fieldwork { Day, at_second, usual }
import ./notes { Note }
import ./survey { run }

fn measured(day: Day) -> List<(Int, Int, Bool)> {
  collect(cutting.find(day.readings, usual), usual.tolerance)
    .map(each => (each.fix, Int(each.point.east), each.is_steady))
}

test "a fix is one measurement, across a flicker, a new pole height and a round trip" {
  var day = Day {}
  day.stand(30, error: 5)
  day.stand(2, :float)
  day.stand(90, error: 10)
  day.pole = 2500
  day.stand(30)
  day.walk_to(100_000)
  day.walk_to(0)
  day.stand(30)
  expect measured(day) == [(1, 10, true)]
  day.reset()
  day.stand(30)
  expect measured(day) == [(1, 10, true), (2, 0, true)]
}

test "a fix that gives two answers isn't steady" {
  var day = Day {}
  day.stand(60)
  day.stand(30, error: 400)
  expect measured(day) == [(1, 0, false)]
}

test "a brief spike doesn't spoil a fix, and a brief fix isn't a measurement" {
  var day = Day {}
  day.stand(60)
  day.stand(2, error: 400)
  day.stand(60)
  day.reset()
  day.stand(5)
  expect measured(day) == [(1, 0, true)]
}

test "a fix isn't steady if under a quarter of a spell's strong readings agree with it" {
  (in_the_middle, is_steady) = each((4, true), (3, false))
  var day = Day {}
  day.stand(6, error: -31)
  day.stand(in_the_middle)
  day.stand(6, error: 31)
  day.signal.satellites = 4.0
  day.stand(5, error: each(0, 40))
  expect measured(day) == [(1, 0, is_steady)]
}

test "a scattered spell spoils its fix though it isn't the longest, unless it isn't usable" {
  (seconds, is_steady) = each((5, false), (4, true))
  var day = Day {}
  day.stand(60)
  day.pole = 2500
  day.stand(seconds, error: -40)
  day.stand(1)
  day.stand(seconds, error: 40)
  expect measured(day) == [(1, 0, is_steady)]
}

// Each fix stands at (0, 60 mm) for half of its time, and at (60 mm, 0) for the other half.
test "fixes that are split between two places don't confirm a third" with scenarios {
  readings = [0, 30].map(
    start => rows("fixed", "100.000", [start, start + 5, start + 10]).replace("500.000", "500.060")
      + rows("fixed", "100.060", [start + 15, start + 20, start + 25])
      + rows("reset", "", [start + 26])
  )
  expect_csv(readings, [(5, "P1")], 1, "")
}

// Any two of these are within --steady, so a fix can leap between them within one spell.
type Notch = Int where 0 <= it <= 3
type Huddle = (Notch, Notch, Notch)
type Huddles = List<Huddle> where 2 <= it.size <= 5

test "a marker is only confirmed where a good part of its readings lie" (huddles: Huddles) {
  places = huddles.map(((east, north, height)) => geometry.Point {
    east: 23 * east,
    north: 23 * north,
    height: 65 * height,
  })

  var day = Day {}
  for _ in 0..2 {
    day.reset()
    for place in places {
      (day.east, day.north, day.height) = (place.east, place.north, place.height)
      day.stand(6)
    }
  }

  verdict =
    run(day.readings, [Note { line: 2, marker: "A", time: at_second(5) }], usual).markers[0].verdict
  if verdict is :confirmed(point, _) {
    expect 4 * places.count(place => geometry.agree(place, point, usual.tolerance)) >= places.size
  } else {
    expect places.any(a => places.any(b => not geometry.agree(a, b, usual.tolerance)))
  }
}
