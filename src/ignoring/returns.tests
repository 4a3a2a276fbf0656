// When the pole counts as back, after it left a spot in a stretch.
import server/scenarios { CommandResult }
import ../command { clock, grid_log, notes_ignoring, rows }
import ../fieldwork { Day, between }
import ../main { run_on }
import ../verdicts { outcomes_ignoring }

test "after an ignored slip, its fix is back only if it's last seen within --steady" {
  (last_seen, expected) = each((100, "A at 0"), (101, "A has 1"))
  var day = Day {}
  day.take_fixes([0])
  spoilt = day.slip(600, 20)
  day.stand(1, error: 300)
  day.stand(1, error: last_seen)
  day.take_fixes([-600, 0, 0])
  expect outcomes_ignoring([between(31, each(52, 53))], day, [(5, "A")]) == [expected]
  expect outcomes_ignoring([spoilt], day, [(40, "A")]) == ["A has 0"]
}

test "an ignored trip that outlasts --max-gap still ends a visit, though its fix comes back" {
  (seconds, expected) = each((117, "A at 0"), (119, "A has 1"))
  var day = Day {}
  day.take_fixes([0])
  spoilt = day.slip(8000, seconds)
  day.stand(1, error: 2000)
  day.stand(2)
  day.take_fixes([0])
  expect outcomes_ignoring([spoilt], day, [(5, "A")]) == [expected]
}

test "after an ignored carrying, a fix is back only within --steady of the last" {
  (error, expected) = each((100, "A is disputed"), (101, "A has 1"))
  var day = Day {}
  day.take_fixes([0])
  spoilt = day.slip(600, 20)
  day.take_fixes([error])
  expect outcomes_ignoring([spoilt], day, [(5, "A")]) == [expected]
}

test "an ignored fix from beyond the radius parts nothing, unless it outlasts --max-gap" {
  (seconds, error, expected) =
    each((117, 3000, "A at 0"), (118, 3000, "A has 1"), (117, 3001, "A has 1"))
  var day = Day {}
  day.take_fixes([0])
  day.reset()
  day.stand(seconds, error: -9000)
  day.take_fixes([error, 0])
  expect outcomes_ignoring([between(32, 31 + seconds)], day, [(5, "A")]) == [expected]
}

test "the radius is still measured from the first fix that's kept" {
  var day = Day {}
  day.take_fixes([2000, 0, -2000, 0])
  expect outcomes_ignoring([between(0, 30)], day, [(5, "A")]) == ["A at 0"]

  day = Day {}
  day.take_fixes([0, 700])
  day.east = 700
  spoilt = day.slip(-202, 121)
  day.stand(1, error: -101)
  day.stand(15)
  day.east = 0
  day.take_fixes([-1100])
  day.stand(121, error: -2301)
  off = between(day.seconds - 121, day.seconds - 1)
  day.take_fixes([0, 0])
  expect outcomes_ignoring([spoilt, off], day, [(5, "A")]) == ["A at 0"]
}

test "the fixes on either side of an ignored one from far off confirm a marker" with scenarios {
  readings = [
    rows("fixed", "100.000", [0, 10]),
    rows("reset", "", [11]),
    rows("fixed", "109.000", [20, 30, 40]),
    rows("reset", "", [41]),
    rows("fixed", "100.006", [50, 60]),
  ]
  written = notes_ignoring(["{clock(5)},P1,", "{clock(20)},,{clock(40)}"])
  stdout = "marker,east,north,height,fixes\nP1,100.003,500.000,50.000,2\n"
  expect run_on(grid_log(readings), written, "--csv") == CommandResult { stdout }
}
