// A visit goes on around an ignored slip, and a note in one that looks like a carrying stays apart.
import server/scenarios { CommandResult }
import ../command { clock, fixes_from, grid_log, notes_ignoring, p1_is_sent_back, rows }
import ../fieldwork { Day, Fault, Lean, Seconds, at_second, between, usual }
import ../flickers { Shaky, stand_shakily }
import ../main { run_on }
import ../notes { Note }
import ../receiver_log { Status }
import ../stretches { Stretch }
import ../survey { run }
import ../verdicts { outcomes, outcomes_ignoring }

test "an ignored slip that looks like a carrying doesn't part the fixes on the pin" {
  var day = Day {}
  day.take_fixes([0])
  spoilt = day.slip(600, each(20, 300))
  if each(true, false) { day.stand(1, error: 300) }
  day.stand(each(0, 15))
  day.take_fixes([10])
  written = [(each(5, day.seconds - 5), "A")]
  expect outcomes_ignoring([], day, [(5, "A")]) == ["A has 1"]
  expect outcomes_ignoring([spoilt], day, written) == ["A at 5"]
  expect outcomes_ignoring([spoilt], day, written + [(40, "A")]) == ["A at 5"]
}

test "a note that's written in an ignored leap still names the pin" {
  var day = Day {}
  day.take_fixes([0])
  day.stand(20, error: 600)
  day.stand(each(0, 15))
  day.take_fixes([10])
  expect outcomes_ignoring([between(31, 50)], day, [(each(31..=50), "A")]) == ["A at 5"]
}

// The fix at `east` millimetres slips 0.45 m at second 31, and is back from 50 to 54.
fn slip_and_return(east: Int) -> Text {
  steps: List<(Int, List<Int>)> = [
    (0, [20, 30]),
    (150, [31]),
    (300, [32]),
    (450, [33, 40, 47]),
    (300, [48]),
    (150, [49]),
    (0, [50, 54]),
  ]
  steps.map(((lean, seconds)) => rows("fixed", geometry.metres(east + lean), seconds)).join("")
    + rows("reset", "", [55])
}

test "an ignored slip doesn't hide the true fixes that follow two false ones" with scenarios {
  readings = [
    rows("fixed", "100.600", [0, 10]),
    rows("reset", "", [11]),
    slip_and_return(100_600),
    fixes_from(60, ["100.000", "100.000", "100.000"]),
  ]
  written = ["{clock(5)},P1,", "{clock(31)},,{clock(49)}"]
  expect run_on(grid_log(readings), notes_ignoring(written), "--csv") == p1_is_sent_back
}

test "a false fix after an ignored slip doesn't cost a marker its later fixes" with scenarios {
  readings = [slip_and_return(100_000), fixes_from(60, ["99.400", "100.006", "100.003"])]
  stdout = "marker,east,north,height,fixes\nP1,100.003,500.000,50.000,3\n"
  written = ["{clock(25)},P1,", "{clock(31)},,{clock(54)}"]
  expect run_on(grid_log(readings), notes_ignoring(written), "--csv") == CommandResult { stdout }
}

test "two markers' notes on either side of an ignored slip count for neither" {
  var day = Day {}
  day.take_fixes([0, 0])
  spoilt = day.slip(600, 20)
  day.take_fixes([50, 50])
  expect outcomes_ignoring([spoilt], day, [(5, "A"), (100, "B")]) == ["A has 0", "B has 0"]
}

test "an ignored wobble doesn't make a carrying of a fresh fix" {
  var day = Day {}
  day.take_fixes([0, 0])
  day.reset()
  for error in [700, 700, 803, 751, 702] { day.stand(1, error: error) }
  day.take_fixes([700, 700, 700])
  expect outcomes_ignoring([between(65, 66)], day, [(5, "A")]) == ["A is disputed"]
}

test "a pin that a fix only stood on around an ignored slip doesn't get the opening" {
  var day = Day {}
  day.take_fixes([0, 0])
  day.walk_to(2000)
  day.stand(3)
  spoilt = day.slip(600, 20)
  day.stand(3)
  expect outcomes_ignoring([spoilt], day, [(each(66, 80, 91), "Pin")]) == ["Pin has 0"]
}

test "another marker's note in an ignored slip doesn't stop later fixes holding a pin back" {
  var day = Day {}
  day.take_fixes([700, 700])
  day.east = 700
  spoilt = day.slip(600, 20)
  day.stand(2)
  day.stand(180, :lost)
  day.take_fixes([-700, -700, -700])
  expect outcomes_ignoring([spoilt], day, [(5, "A"), (70, "B")]) == ["A is held back", "B has 0"]
}

test "a long slip over the edge of the radius neither ends a visit nor keeps one going" {
  (error, reach, expected) = each((2900, 600, "A at 0"), (3100, -600, "A has 1"))
  var day = Day {}
  day.take_fixes([0, error])
  day.east = error
  spoilt = day.slip(reach, 130)
  day.stand(2)
  day.east = 0
  day.take_fixes([0])
  expect outcomes_ignoring([Stretch { ..spoilt, from: at_second(32) }], day, [(5, "A")])
    == [expected]
}

test "a fix whose stay is broken by a small ignored slip still ends the visit of a far one" {
  var day = Day {}
  day.take_fixes([0, -4000])
  day.reset()
  for error in [0, 0, 101, 101, 50, 2, 0, 0, 0, 2, 2] { day.stand(1, error: error) }
  expect outcomes_ignoring([between(65, 67)], day, [(73, "A")]) == ["A has 0"]
}

test "a slip into the radius of an earlier stop doesn't cost the next stop its note" {
  var day = Day {}
  day.take_fixes([-3200])
  day.reset()
  for error in [0, 0, -200, 0] { day.stand(1, error: error) }
  day.take_fixes([0, 0])
  expect outcomes_ignoring([between(34, 34)], day, [(32, "A")]) == ["A at 0"]
}

test "no fix is carried from an ignored lean that's just within --steady" {
  var day = Day {}
  day.take_fixes([0])
  day.reset()
  for (seconds, error) in [(2, 0), (5, -99), (4, 2), (1, 103), (11, 2)] {
    day.stand(seconds, error: error)
  }

  expect outcomes_ignoring([between(34, 38), between(43, 43)], day, [(5, "A")]) == ["A at 1"]
}

// The pole leaves the spot and comes back, while all that's logged is ignored.
data Wobble {
  lean: Lean,
  seconds: Seconds,
  is_out_gradual: Bool,
  is_back_gradual: Bool,
  seconds_back: Seconds,
  is_back_ignored: Bool,
}

type Prelude = a_long_loss | a_carrying | a_far_false_fix

data Attempt {
  prelude: Prelude?,
  fault: Fault,
  seconds: Seconds,
  wobbles: List<Wobble>,
  is_noted: Bool,  // The note is written at the fix's last reading.
}

// Without `does_lean`, the pole stays upright, and the same stretches are ignored.
fn outcomes_of(attempts: [Attempt], does_lean: Bool) -> List<Text> {
  var day = Day {}, ignored = List<Stretch>(), written: List<(Int, Text)> = [(5, "A")], name = "A"
  day.take_fixes([700])
  for attempt in attempts {
    match attempt.prelude {
      some(:a_long_loss) => day.stand(180, :lost)
      some(:a_carrying) => {
        day.take_fixes([0])
        day.walk_to(day.east + 2000)
        day.stand(15)
        name = "B"
      }
      some(:a_far_false_fix) => day.take_fixes([-2500])
      none => {}
    }

    day.reset()
    error = attempt.fault.error
    day.stand(attempt.seconds + 1, error: error)
    for wobble in attempt.wobbles.first_items(2) {
      (began, lean) = (day.seconds, if does_lean { wobble.lean } else { 0 })
      if wobble.is_out_gradual { day.stand(1, error: error + lean / 2) }
      day.stand(wobble.seconds, error: error + lean)
      if wobble.is_back_gradual { day.stand(1, error: error + lean / 2) }
      back = day.seconds
      day.stand(wobble.seconds_back, error: error + 2)
      end = if wobble.is_back_ignored { day.seconds } else { back }
      ignored.push(between(began, end - 1))
    }

    if attempt.is_noted { written.push((day.seconds - 1, name)) }
  }

  notes = written.map(((second, marker)) => Note { line: 2, marker, time: at_second(second) })
  survey = run(day.readings, notes, usual, ignored)
  outcomes(survey)
    + survey.markers.map(marker => marker.measurements.map(each => "{each.fix}").join(" "))
}

type Attempts = List<Attempt> where it.size <= 6

test "an ignored slip changes nothing, if its fix is last seen back" (attempts: Attempts) {
  expect outcomes_of(attempts, does_lean: true) == outcomes_of(attempts, does_lean: false)
}

test "a note that's written in a slip that looks like a carrying doesn't name the pin" {
  var day = Day {}
  day.take_fixes([0])
  way_out = day.slip(600, 20)
  way_back = day.slip(300, 1)
  day.stand(each(0, 15))
  day.take_fixes([10])

  // The first reading is on the way out, which is part of the pin's visit even without a stretch.
  second = each(31..=53)
  expect outcomes_ignoring([way_out, way_back], day, [(second, "A")])
    == [if second == 31 { "A at 5" } else { "A has 0" }]
}

test "a note at an ignored pin doesn't get the opening if only the way back is a carrying" {
  var day = Day {}
  day.take_fixes([0])
  day.walk_to(2000, :float)
  day.stand(20)
  day.walk_to(0)
  day.take_fixes([0])
  expect outcomes_ignoring([between(31, 57)], day, [(each(35, 45, 56), "Pin")]) == ["Pin has 0"]
}

test "a note in the wait after an ignored carrying goes by the position, unless that's ignored" {
  (status, error, until, expected) = each(
    (Status.float, 900, 51, "A at 5"),
    (Status.float, 1100, 51, "A has 0"),
    (Status.single, 1100, 51, "A has 0"),
    (Status.float, 900, 60, "A has 0"),
  )
  var day = Day {}
  day.take_fixes([0])
  _ = day.slip(2000, 20)
  day.stand(8, status, error: error)
  day.take_fixes([10])
  expect outcomes_ignoring([between(31, until)], day, [(55, "A")]) == [expected]
}

test "a note names the pin once the pole is back, even within the spell of a small slip" {
  var day = Day {}
  day.take_fixes([0])
  day.reset()
  for error in [0, 0, 101, 2, -50, -101, -101, -101, -101, -101, 2] { day.stand(1, error: error) }
  day.take_fixes([0])
  expect outcomes_ignoring([between(34, 34), between(36, 42)], day, [(42, "A")]) == ["A at 0"]
}

test "an ignored round trip doesn't give the pin the opening's coordinates" with scenarios {
  readings = [
    rows("fixed", "100.000", [0, 10]),
    rows("reset", "", [11]),
    rows("fixed", "100.000", [20, 30]),
    rows("fixed", "100.500", [31]),
    rows("fixed", "101.000", [32]),
    rows("fixed", "101.500", [33]),
    rows("fixed", "102.000", [34, 44, 54]),
    rows("fixed", "101.500", [55]),
    rows("fixed", "101.000", [56]),
    rows("fixed", "100.500", [57]),
    rows("fixed", "100.000", [58, 68]),
  ]
  written = ["{clock(50)},P1,", "{clock(31)},,{clock(57)}"]
  expect run_on(grid_log(readings), notes_ignoring(written), "--csv") == p1_is_sent_back
}

test "a note at an ignored spot doesn't get the one that a fix was carried from and back to" {
  var day = Day {}
  day.take_fixes([0, 0])
  day.walk_to(2000)
  day.stand(30)
  day.walk_to(0)
  day.take_fixes([0])
  expect outcomes_ignoring([between(each(63, 65), 99)], day, [(80, "Pin")]) == ["Pin has 0"]
  expect outcomes_ignoring([between(62, each(95, 97))], day, [(80, "Pin")]) == ["Pin has 0"]
  expect outcomes_ignoring([between(62, 99)], day, [(5, "A"), (80, "Pin")])
    == ["A at 0", "Pin has 0"]
}

test "a round trip that's ignored whole keeps its note, inside the radius or beyond" {
  east = each(3000, 3001)
  var day = Day {}
  day.take_fixes([0])
  day.walk_to(east)
  day.stand(30)
  day.walk_to(0)
  ignored = [between(31, day.seconds - 1)]
  day.take_fixes([0])
  expect outcomes_ignoring(ignored, day, [(50, "Pin")]) == ["Pin has 0"]
}

type Span = Int where 1000 < it <= 5000

// The fix is carried back, or is lost at the pin, or the receiver leaps back.
type Homecoming = carrying_it | after_a_reset | after_float | by_a_leap
type Glance = Int where 0 <= it <= 15

data Errand {
  span: Span,
  at_pin: Shaky,
  homecoming: Homecoming,
  seconds_back: Glance,
  note_delay: u8,  // This picks any second at the pin.
  early: Glance,   // The stretch begins this long before the walk, and ends this long after it.
  late: Glance,
}

test "ignoring a round trip never gives its note the spot that was left" (errand: Errand) {
  var day = Day {}
  day.take_fixes([0, 0])
  began = day.seconds
  day.walk_to(errand.span - 500)
  day.east = errand.span
  arrived = day.seconds
  if not stand_shakily(edit day, errand.at_pin) { day.stand(11) }
  written = (arrived + Int(errand.note_delay) % (day.seconds - arrived), "Pin")
  match errand.homecoming {
    :carrying_it => day.walk_to(0)
    :after_a_reset => day.reset()
    :after_float => {
      day.stand(6, :float)
      day.walk_to(0, :float)
    }
    :by_a_leap => {}
  }

  ignored = [between(began - errand.early, day.seconds - 1 + errand.late)]
  day.east = 0
  day.stand(errand.seconds_back)
  day.take_fixes([0, 0])
  expect outcomes_ignoring(ignored, day, [written]) == ["Pin has 0"]
  expect outcomes_ignoring(ignored, day, [(5, "Opening"), written]) == ["Opening at 0", "Pin has 0"]
}

test "a marker that's noted in an ignored slip has no fix, and spoils no other's" with scenarios {
  readings = [
    rows("fixed", "100.000", [0, 10]),
    rows("fixed", "100.300", [11]),
    rows("fixed", "100.600", [12, 22, 32]),
    rows("reset", "", [33]),
    rows("fixed", "100.006", [40, 50]),
  ]
  written = notes_ignoring(["{clock(5)},P1,", "{clock(11)},,{clock(32)}", "{clock(22)},P2,"])
  stdout = """
    1 of 2 markers confirmed, by at least 2 fixes within 0.030 m (0.060 m in height).

    ACCEPTED COORDINATES
    marker     east    north  height   fixes  spread  in height
    P1      100.003  500.000  50.000  2 of 2   0.006      0.000

    VISIT AGAIN
    marker  why
    P2      no usable fix

    Line 3 of the notes ignores 4 positions.

    """
  expect run_on(grid_log(readings), written) == CommandResult { exit_code: 1, stdout }
}
