// A note that's made on a trip doesn't name the visit that was left.
import server/scenarios { CommandResult }
import ./command { expect_csv, grid_log, notes_at, rows }
import ./fieldwork { Day, Seconds, at_second, usual }
import ./main { run_on }
import ./notes { Note }
import ./receiver_log { Status }
import ./survey { run }
import ./verdicts { note, outcomes }

test "a note at a pin 20 m off isn't for the opening that the crew comes back to" with scenarios {
  readings = [
    rows("fixed", "100.000", [0, 10, 20]),
    rows("fixed", "110.000", [30]),
    rows("fixed", "120.000", [40, 45]),
    rows("lost", "", [50, 60, 70]),
    rows("float", "110.000", [80]),
    rows("fixed", "100.004", [90, 100, 110]),
  ]
  expect_csv(readings, [(each(42, 60), "Pin")], 1, "")
}

test "a note on a trip under one fix gets no stop, and spoils no other marker's" with scenarios {
  readings = [
    rows("fixed", "100.000", [0, 10]),
    rows("fixed", "104.000", [15]),
    rows("fixed", "108.000", [20, 25]),
    rows("fixed", "104.000", [30]),
    rows("fixed", "100.000", [35]),
    rows("reset", "", [36]),
    rows("fixed", "100.004", [40, 50]),
  ]
  expect run_on(grid_log(readings), notes_at([(5, "P1"), (22, "P2")]), "--csv") == CommandResult {
    exit_code: 1,
    stdout: "marker,east,north,height,fixes\nP1,100.002,500.000,50.000,2\n",
    stderr: "standover: visit again: P2\n",
  }
}

// Takes a fix, gets one reading that's `error` off with a loss on each side, and takes another.
// Returns the outcome for a note that's made `delay` seconds after the first loss begins.
fn outcome_around(status: Status, error: Int, delay: Int) -> List<Text> {
  var day = Day {}
  day.take_fixes([0])
  written = Note { line: 2, marker: "A", time: at_second(day.seconds + delay) }
  day.stand(1, :lost)
  day.stand(1, status, error: error)
  day.stand(1, :lost)
  day.take_fixes([0])
  outcomes(run(day.readings, [written], usual))
}

test "a trip shows as a fixed reading beyond the radius, or a float one beyond 10 m" {
  (status, limit) = each((Status.fixed, 3000), (Status.float, 10_000))
  delay = each(0..=3)
  expect outcome_around(status, limit, delay) == ["A at 0"]
  expect outcome_around(status, limit + 1, delay) == ["A has 0"]
  expect outcome_around(status, limit + 1, each(-1, 4)) == ["A at 0"]
}

// README.md warns of this.
test "a single or dgps position never shows a trip" {
  expect outcome_around(each(Status.single, :dgps), 25_000, each(0..=3)) == ["A at 0"]
}

test "a note made while waiting, after a trip or on arriving from afar, finds its stop" {
  var day = Day { east: -20_000 }, notes = List<Note>()
  day.walk_to(each(-4000, -15_000), :float)
  day.stand(5, :single, error: -day.east)
  day.stand(1, :lost)
  notes.push(Note { line: 2, marker: "A", time: at_second(day.seconds - 1) })
  day.east = 0
  day.take_fixes([0])
  day.walk_to(8000)
  day.stand(16, :lost)
  day.east = 0
  note(edit notes, "A", day)
  day.stand(5, :single, error: 6000)
  day.take_fixes([0])
  survey = run(day.readings, notes, usual)
  expect outcomes(survey) == ["A at 0"] and survey.stray_notes.is_empty()
}

type Distance = Int where 3000 < it <= 20_000  // The round trip then fits in --max-gap.
type Fixes = Int where 0 <= it <= 2

table Cover | status: Status {
  clear     | :fixed
  thin      | :float
  thick     | :single
  closed    | :lost
}

data Trip {
  fixes_before: Fixes,  // Two more are taken afterwards.
  distance: Distance,
  way_out: Cover,
  at_pin: Cover,
  way_back: Cover,
  seconds: Seconds,
  note_delay: u8,  // This picks any second at the pin.
}

// No fix stands on the pin, which is beyond the radius of the opening.
test "a pin never gets the fixes of an opening that the log shows was left" (trip: Trip) {
  // README.md says which trips a log can't tell from a wandering position, or from a wait.
  is_far = trip.distance > 10_500
  covers = [trip.way_out, trip.at_pin, trip.way_back]
  if not (covers.has(:clear) or (is_far and covers.has(:thin))) { return }
  if trip.at_pin is :thick and not is_far { return }

  var day = Day {}, notes = List<Note>()
  day.stand(1, :float)
  day.take_fixes(List.filled(trip.fixes_before, 0))
  day.walk_to(trip.distance, trip.way_out.status)
  seconds = if trip.at_pin is :clear { min(trip.seconds, 7) } else { trip.seconds }
  written = at_second(day.seconds + Int(trip.note_delay) % seconds)
  notes.push(Note { line: 2, marker: "Pin", time: written })
  day.stand(seconds, trip.at_pin.status)
  day.stand(1, trip.way_back.status)
  day.walk_to(0, trip.way_back.status)
  day.take_fixes([0])
  note(edit notes, "Opening", day)
  day.take_fixes([0])
  expect outcomes(run(day.readings, notes[..1], usual)) == ["Pin has 0"]
  expect outcomes(run(day.readings, notes, usual)) == ["Pin has 0", "Opening at 0"]
}
