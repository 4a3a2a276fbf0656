import server/scenarios { CommandResult }
import ./command {
  clock, fixes_from, grid_log, notes_ignoring, outage, p1_is_sent_back, refusal, rows,
}
import ./fieldwork { Day, at_second, between }
import ./main { run_on }
import ./recording { gga, record, rmc }
import ./verdicts { outcomes_ignoring }

// `@` stands for the start of a time in the first minute.
fn read(cells: Str) -> Stretch? {
  text = "time,ignore_until\n" + cells.replace("@", "1970-01-01T00:00:")
  var row = sheet.open(text, [])
  _ = sheet.next(edit row)
  read_row(row)
}

fn problem(cells: Str) -> Text {
  _ = read(cells) catch e { return "{e.line}: {e.message}" }
  "none"
}

test "a stretch runs from the row's time to its ignore_until, in any zone" {
  expect read("@05Z,1970-01-01T02:00:20+02:00") == between(5, 20)
  expect read("@05Z,@05Z") == between(5, 5)
  expect read("@05Z, ") is none
}

test "a stretch needs both of its times, in order" {
  expect problem(",@05Z") == "2: a row with an ignore_until needs a time"
  expect problem("@05Z,@04.999Z") == "2: ignore_until is earlier than time"
  expect problem("@05Z,{each("@20", "00:00:20", "yes")}")
    .starts_with("2: ignore_until must be like")
}

type Second = Int where 0 <= it <= 20

test "stretches cover their readings, in any order and however they overlap" (
  seconds: List<Second>,
  ends: List<(Second, Second)>,
) {
  readings = seconds.sorted()
    .map(second => Reading { time: at_second(second), status: :lost, position: none })
  expect cover(ends.map(((a, b)) => between(min(a, b), max(a, b))), readings)
    == seconds.sorted().map(second => ends.any(((a, b)) => a <= second <= b or b <= second <= a))
}

// The pole leans by 60 mm for the first 25 s of the first fix.
fn leaning_at_first() -> List<Text> {
  [
    rows("fixed", "100.060", [0, 5, 10, 15, 20, 25]),
    rows("fixed", "100.000", [30, 35, 40]),
    rows("reset", "", [41]),
    rows("float", "100.300", [45]),
    rows("fixed", "100.006", [50, 55, 60], "52.004"),
  ]
}

const p1_is_confirmed = """
  1 of 1 marker confirmed, by at least 2 fixes within 0.030 m (0.060 m in height).

  ACCEPTED COORDINATES
  marker     east    north  height   fixes  spread  in height
  P1      100.003  500.000  50.002  2 of 2   0.006      0.004

  """

const p1_as_csv = "marker,east,north,height,fixes\nP1,100.003,500.000,50.002,2\n"

test "ignoring a lean saves the fix, and the report says what was left out" with scenarios {
  written = ["{clock(5)},P1,", "{clock(0)},,{clock(25)}", "{clock(600)},,{clock(660)}"]
  stdout = p1_is_confirmed
    + "\nLine 3 of the notes ignores 6 positions.\nLine 4 of the notes ignores 0 positions.\n"
  expect run_on(grid_log(leaning_at_first()), notes_ignoring(written)) == CommandResult { stdout }
}

test "a stretch includes its end, and may leave too little of a fix" with scenarios {
  written = ["{clock(5)},P1,", "{clock(0)},,{clock(30)}"]
  expect run_on(grid_log(leaning_at_first()), notes_ignoring(written), "--csv") == p1_is_sent_back
}

test "what's left out is counted last, whatever its status, and isn't rejected" with scenarios {
  stdout = """
    0 of 1 marker confirmed, by at least 2 fixes within 0.030 m (0.060 m in height).

    VISIT AGAIN
    marker  why
    P1      no usable fix

    Line 2 of the notes ignores 13 positions.

    """
  expected = CommandResult { exit_code: 1, stdout }
  expect run_on(grid_log(leaning_at_first()), notes_ignoring(["{clock(0)},P1,{clock(60)}"]))
    == expected
}

test "stretches may overlap, and a row may give both a stretch and a marker" with scenarios {
  readings = [
    rows("fixed", "100.000", [0, 5, 10]),
    rows("fixed", "100.150", [15, 20, 25]),
    rows("float", "100.400", [30]),
    rows("fixed", "100.150", [35, 40]),
    rows("reset", "", [41]),
    rows("fixed", "100.006", [50, 55, 60], "52.004"),
  ]
  written = ["{clock(40)},,{clock(40)}", "{clock(15)},P1,{clock(40)}"]
  stdout = p1_is_confirmed
    + "\nLine 2 of the notes ignores 1 position.\nLine 3 of the notes ignores 6 positions.\n"
  expect run_on(grid_log(readings), notes_ignoring(written)) == CommandResult { stdout }
}

test "fixes that are ignored whole are no rivals, and --csv doesn't count them" with scenarios {
  readings = [
    fixes_from(0, ["100.080", "100.084", "100.000"]),
    rows("reset", "", [80]),
    fixes_from(90, ["100.006"], height: "52.004"),
  ]
  written = ["{clock(30)},,{clock(40)}", "{clock(65)},P1,", "{clock(0)},,{clock(10)}"]
  expect run_on(grid_log(readings), notes_ignoring(written), "--csv")
    == CommandResult { stdout: p1_as_csv }
}

test "ignored fixes without a note hold no marker back" with scenarios {
  readings = [
    fixes_from(0, ["100.000"]),
    rows("reset", "", [20]),
    fixes_from(30, ["100.006"], height: "52.004"),
    outage(50),
    fixes_from(240, ["100.500", "100.504"]),
  ]
  written = ["{clock(5)},P1,", "{clock(240)},,{clock(250)}", "{clock(270)},,{clock(280)}"]
  expect run_on(grid_log(readings), notes_ignoring(written), "--csv")
    == CommandResult { stdout: p1_as_csv }
}

test "an NMEA log's positions are ignored too" with scenarios {
  recorded = record(
    [rmc()]
      + List.filled_by(5, at => gga(5 * at, minutes: "24.0000400"))
      + [gga(25), gga(30), gga(35), gga(37, 5), gga(40), gga(45), gga(50)]
  )
  written = """
    time,marker,reset,ignore_until
    2027-01-08T09:00:00Z,,,2027-01-08T11:00:22+02:00
    2027-01-08T09:00:30Z,P1,,
    2027-01-08T09:00:36Z,,yes,
    """
  stdout = "marker,lat,lon,height,fixes\nP1,60.40000000,25.10000000,68.000,2\n"
  expect run_on(recorded, written, "--nmea --pole 2 --csv") == CommandResult { stdout }
}

test "a bad stretch is refused with its line, and a stretch names no marker" with scenarios {
  (row, message) = each(
    ("{clock(25)},P1,{clock(24)}", "notes:3: ignore_until is earlier than time"),
    (",P1,{clock(25)}", "notes:3: a row with an ignore_until needs a time"),
    ("{clock(25)},,", "notes:3: marker is blank"),
    ("{clock(25)},,{clock(30)}", "notes: no marker is named"),
  )
  expect run_on(grid_log(leaning_at_first()), notes_ignoring(["{clock(0)},,{clock(5)}", row]))
    == refusal(message)
}

test "ignoring what's between two flickers doesn't make two fixes of one" {
  var day = Day {}
  day.stand(30)
  day.stand(1, :float)
  day.stand(20)
  day.stand(1, :float)
  day.stand(30)
  expect outcomes_ignoring([between(each(30, 31), each(50, 51))], day, [(5, "A")]) == ["A has 1"]
}

test "a reset or a long loss in a stretch still starts a new fix" {
  var day = Day {}
  day.stand(30)
  if each(true, false) { day.reset() } else { day.stand(6, :float) }
  day.stand(30, error: 10)
  expect outcomes_ignoring([between(25, 40)], day, [(5, "A")]) == ["A at 5"]
}
