import ./fieldwork { Day, usual }

fn measured(day: Day) -> List<(Int, Int, Bool)> {
  collect(spells.find(day.readings, usual), usual.tolerance)
    .map(each => (each.fix, Int(each.point.east), each.is_steady))
}

test "a fix is one measurement, across a flicker, a new pole height and a round trip" {
  var day = Day {}
  day.stand(30, error: 5)
  day.stand(2, :float)
  day.stand(90, error: 10)
  day.pole = 2500
  day.stand(30)
  day.walk_to(100_000)
  day.walk_to(0)
  day.stand(30)
  expect measured(day) == [(1, 10, true)]
  day.reset()
  day.stand(30)
  expect measured(day) == [(1, 10, true), (2, 0, true)]
}

test "a fix that gives two answers isn't steady" {
  var day = Day {}
  day.stand(60)
  day.stand(30, error: 400)
  expect measured(day) == [(1, 0, false)]
}

test "a brief spike doesn't spoil a fix, and a brief fix isn't a measurement" {
  var day = Day {}
  day.stand(60)
  day.stand(2, error: 400)
  day.stand(60)
  day.reset()
  day.stand(5)
  expect measured(day) == [(1, 0, true)]
}

test "a fix isn't steady if under a quarter of a spell's strong readings agree with it" {
  (in_the_middle, is_steady) = each((4, true), (3, false))
  var day = Day {}
  day.stand(6, error: -31)
  day.stand(in_the_middle)
  day.stand(6, error: 31)
  day.signal.satellites = 4.0
  day.stand(5, error: each(0, 40))
  expect measured(day) == [(1, 0, is_steady)]
}

test "a scattered spell spoils its fix though it isn't the longest, unless it isn't usable" {
  (seconds, is_steady) = each((5, false), (4, true))
  var day = Day {}
  day.stand(60)
  day.pole = 2500
  day.stand(seconds, error: -40)
  day.stand(1)
  day.stand(seconds, error: 40)
  expect measured(day) == [(1, 0, is_steady)]
}
