// Which visit a note names, above all if it's made while waiting for a fix.
import server/scenarios
import ./command { expect_csv, rows }
import ./cutting
import ./fieldwork { Day, Offset, Seconds, at_second, usual }
import ./receiver_log { Status }
import ./survey { run }
import ./verdicts { note, outcomes }

test "a note belongs to the visit that was under way, and to no other" {
  var day = Day {}
  day.stand(30)
  day.stand(30, :float, error: 8000)
  day.stand(30)
  day.seconds = 1000
  day.stand(30)
  found = visits.find(cutting.find(day.readings, usual), day.readings, usual)
  times = [-1, 0, 45, 89, 90, 999, 1000]
  expect times.map(
    second => visit_of(
      Note { line: 2, marker: "Oak", time: at_second(second) },
      found,
      day.readings,
      usual,
    )
  ) == [none, 0, 1, 0, none, none, 2]
}

test "a note made while the position wanders between two fixes is for their stop" with scenarios {
  readings = [
    rows("fixed", "100.000", [0, 10, 20]),
    rows("reset", "", [21]),
    rows("single", "104.000", [25]),
    rows("single", "104.200", [35]),
    rows("single", "103.900", [45]),
    rows("float", "100.400", [50]),
    rows("fixed", "100.004", [60, 70, 80]),
  ]
  expect_csv(readings, [(38, "Pin")], 0, "Pin,100.002,500.000,50.000,2\n")
}

test "a note made while waiting reaches 10 m, and no farther" with scenarios {
  (east, exit_code, accepted) =
    each(("110.400", 0, "Pin,100.002,500.000,50.000,2\n"), ("110.401", 1, ""))
  readings = [
    rows("single", east, [0, 10]),
    rows("float", "100.400", [20]),
    rows("fixed", "100.000", [30, 40, 50]),
    rows("reset", "", [51]),
    rows("fixed", "100.004", [60, 70, 80]),
  ]
  expect_csv(readings, [(5, "Pin")], exit_code, accepted)
}

test "a wait that ends at a stop without a fix gains none from the next stop" with scenarios {
  readings = [
    rows("single", "104.000", [0, 10]),
    rows("float", "108.000", [20]),
    rows("float", "108.200", [30]),
    rows("float", "108.100", [40]),
    rows("float", "104.000", [45]),
    rows("fixed", "100.000", [50, 60, 70]),
    rows("reset", "", [71]),
    rows("fixed", "100.004", [80, 90, 100]),
  ]
  expect_csv(readings, [(5, "Pin")], 1, "")
}

// Two fixes that agree, and then a note while the receiver gives this status from 5 m off.
fn note_while_off(edit day: Day, status: Status) -> List<Note> {
  var notes = List<Note>()
  day.take_fixes([0, 0])
  day.reset()
  day.stand(20, status, error: 5000)
  note(edit notes, "A", day)
  day.stand(1, status, error: 5000)
  notes
}

test "a wait runs for --max-gap from the note's latest reading, past losses and resets" {
  (seconds, expected) = each((120, "A at 0"), (121, "A has 0"))
  var day = Day {}
  notes = note_while_off(edit day, each(Status.single, :dgps))
  day.stand(seconds - 2, :lost)
  day.reset()
  day.stand(30)
  day.take_fixes([0])
  expect outcomes(run(day.readings, notes, usual)) == [expected]
}

test "a note whose latest reading is float or lost isn't moved" {
  var day = Day {}, notes = List<Note>()
  day.stand(20, :single, error: 5000)
  note(edit notes, "A", day)
  day.stand(1, each(Status.float, :lost), error: 5000)
  day.stand(20, :single, error: 5000)
  day.take_fixes([0, 0])
  expect outcomes(run(day.readings, notes, usual)) == ["A has 0"]
}

test "a note stays where it is if the wait ends at no stop, or never ends" {
  var day = Day {}
  notes = note_while_off(edit day, :single)
  if each(true, false) { day.stand(1, :float, error: 9000) }
  survey = run(day.readings, notes, usual)
  expect outcomes(survey) == ["A has 0"]
  expect survey.markers[0].stops.size == 1 and survey.stray_notes.is_empty()
}

test "a wait that ends too far off doesn't go on to a nearer reading" {
  var day = Day {}
  notes = note_while_off(edit day, :single)
  day.stand(1, :float, error: 15_001)
  day.stand(30)
  expect outcomes(run(day.readings, notes, usual)) == ["A has 0"]
}

test "a note at a stop with a fix isn't moved to the next stop" {
  var day = Day {}
  notes = note_while_off(edit day, :single)
  day.stand(1, :single)
  day.east = 8000
  day.take_fixes([0, 0])
  expect outcomes(run(day.readings, [Note { ..notes[0], time: at_second(84) }], usual))
    == ["A at 0"]
}

test "a wait that ends at another marker's stop gives its coordinates to neither" {
  var day = Day {}
  var notes = note_while_off(edit day, :single)
  day.stand(30)
  note(edit notes, "B", day)
  day.stand(30)
  expect outcomes(run(day.readings, notes, usual)) == ["A has 0", "B has 0"]
}

test "a float reading within the radius of the wandering position is part of its stop" {
  (error, expected) = each((2000, "A has 0"), (1999, "A at 0"))
  var day = Day {}
  notes = note_while_off(edit day, :single)
  day.stand(5, :float, error: error)
  day.stand(30)
  expect outcomes(run(day.readings, notes, usual)) == [expected]
}

test "a wait joins the fixes on either side of it, unless they're over --max-gap apart" {
  (seconds, expected) = each((28, "A at 0"), (29, "A has 1"))
  var day = Day {}, notes = List<Note>()
  day.take_fixes([0])
  day.reset()
  note(edit notes, "A", day)
  for error in [-3001, -1, -3001] { day.stand(30, :single, error: error) }
  day.stand(seconds, :single)
  day.stand(30)
  expect outcomes(run(day.readings, notes, usual)) == [expected]
}

data Drift { error: Offset, seconds: Seconds, is_dgps: Bool }
type Drifts = List<Drift> where 1 <= it.size <= 4  // Together they last no longer than --max-gap.

data Wait {
  follows_a_fix: Bool,
  drifts: Drifts,
  ends_in_float: Bool,
  note_delay: u8,  // This picks any second of the wait.
}

fn end_in_float(edit day: Day) { day.stand(5, :float, error: 400) }

// This is README.md's "A wait can still send you back". The positions since the last fix, those of
// the walk included, make one spell for as long as each is within 3 m of their mean. So `float`
// readings can join a spell whose median is more than 3 m from the marker.
fn would_join_a_stop_without_a_fix(take day: Day) -> Bool {
  end_in_float(edit day)
  since_fix = (day.readings.find_last_where(reading => reading.status is :fixed) else -1) + 1
  var spell = List<Int>()
  for reading in day.readings[since_fix..] {
    east = reading.position?.ground.east else continue
    if not spell.is_empty() and (east - spell.sum() / spell.size).abs() > 3000 { spell.clear() }
    spell.push(east)
  }

  (spell.sorted()[(spell.size - 1) / 2] - day.east).abs() > 3000
}

// Each marker has two true fixes or more, and is at least 20 m from the next.
test "a note made at any moment of a wait gets its own marker's fixes" (waits: List<Wait>) {
  var day = Day {}, notes = List<Note>(), expected = List<Text>()
  for index, wait in waits {
    day.walk_to(20_000 * index, :single)
    if wait.follows_a_fix { day.take_fixes([0]) }

    day.reset()
    began = day.seconds
    for drift in wait.drifts {
      day.stand(drift.seconds, if drift.is_dgps { :dgps } else { :single }, error: drift.error)
    }

    written = at_second(began + Int(wait.note_delay) % (day.seconds - began))
    notes.push(Note { line: notes.size + 2, marker: "M{index}", time: written })

    if wait.ends_in_float and not would_join_a_stop_without_a_fix(day) { end_in_float(edit day) }

    // More than --max-gap between two fixes can end the first one's visit, whatever the note says.
    last_fixed = began - 2
    keeps_first_fix = wait.follows_a_fix and day.seconds - last_fixed <= 120
    day.stand(30)
    if not keeps_first_fix { day.take_fixes([0]) }
    expected.push("M{index} at {day.east}")
  }

  survey = run(day.readings, notes, usual)
  expect outcomes(survey) == expected
  expect survey.stray_notes.is_empty()
}

// The middle case is the limit that README.md gives. With the last steps of the walk, the position
// makes a stop without a fix, which is just near enough to take in the `float` readings.
test "a wait after a walk on single can end at a stop without a fix" {
  (seconds, expected) = each((8, "A at 20000"), (9, "A has 0"), (10, "A at 20000"))
  var day = Day {}, notes = List<Note>()
  day.walk_to(20_000, :single)
  day.reset()
  note(edit notes, "A", day)
  day.stand(seconds, :single, error: -3401)
  expect would_join_a_stop_without_a_fix(day) == (expected == "A has 0")

  end_in_float(edit day)
  day.stand(30)
  day.take_fixes([0])
  expect outcomes(run(day.readings, notes, usual)) == [expected]
}
