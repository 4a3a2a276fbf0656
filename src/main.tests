// These tests run the real main on a simulated machine.
import server/scenarios { CommandResult, run_command }
import ./command { is_about, refusal, row_of }
import ./forest { Forest, Pin, Place, Plan }

// Two fixes on A, which are 20 mm apart, and then one on B.
const log = """
  time,status,east,north,height,pole,sats,pdop,accuracy
  2027-01-09T10:00:00Z,fixed,100.000,200.000,52.000,2,9,2.5,0.02
  2027-01-09T10:00:30Z,fixed,100.000,200.000,52.000,,9,2.5,0.02
  2027-01-09T10:00:40Z,reset,,,,,,,
  2027-01-09T10:01:00Z,fixed,100.020,200.000,52.540,2.5,9,2.5,0.02
  2027-01-09T10:01:30Z,fixed,100.020,200.000,52.540,,9,2.5,0.02
  2027-01-09T10:05:00Z,fixed,180.000,200.000,55.000,,9,2.5,0.02
  2027-01-09T10:15:00Z,fixed,180.000,200.000,55.000,,9,2.5,0.02
  2027-01-09T10:16:00Z,fixed,180.000,200.000,55.000,,9,2.5,0.02
  """

const note_a = "time,marker\n2027-01-09T10:00:10Z,A\n"

// Runs `standover log notes` with these flags, on a new machine that has just those two files.
pub fn run_on(log_file: [u8], notes_file: [u8], flags: Str = "") -> CommandResult {
  var result = CommandResult {}
  scenarios.run(main, autostart: false, files: [("log", log_file), ("notes", notes_file)], () => {
    result = run_command("log notes {flags}")
  })

  result
}

test "the crew may leave when every marker is confirmed" with scenarios {
  expect run_on(log, note_a) == CommandResult {
    stdout: """
      1 of 1 marker confirmed, by at least 2 fixes within 0.030 m (0.060 m in height).

      ACCEPTED COORDINATES
      marker     east    north  height   fixes  spread  in height
      A       100.010  200.000  50.020  2 of 2   0.020      0.040

      STOPS WITHOUT A NOTE (each at its first fix, unchecked)
      from (UTC)             for  fixes     east    north  height  nearest marker
      2027-01-09 10:15:00  1m00s      1  180.000  200.000  52.500  79.990 m from A

      """,
  }
}

test "markers that need a visit are listed, and the exit code says so" with scenarios {
  result = run_on(log, note_a + "2027-01-09T10:15:30Z,B\n,C\n")
  expect result.exit_code == 1
  expect result.stdout.contains("""
    REJECTED SPELLS
    marker  fix  from (UTC)             for  readings     east    north  height   pole  why
    B         2  2027-01-09 10:15:00  1m00s         2  180.000  200.000  52.500  2.500  no other fix agrees

    VISIT AGAIN
    marker  why
    B       only 1 independent fix: reset the receiver, and take 1 more
    C       no stop in the log has a note for it
    """)

  expect run_on(log, note_a + "2027-01-09T10:01:10Z,B\n").stdout
    .contains("A       its stop also has a note for another")
}

test "a note in the wrong time zone is listed, and names nothing" with scenarios {
  result = run_on(log, "time,marker\n2027-01-09T10:00:10+01:00,A\n")
  expect result.exit_code == 1
  expect result.stdout.contains("""
    NOTES MADE AT NO STOP
    line  marker  time (UTC)
       2  A       2027-01-09 09:00:10
    """)
}

test "a log in degrees is answered in degrees" with scenarios {
  logged = """
    time,status,lat,lon,height,pole
    2027-01-09T10:00:00Z,fixed,-43.5000000,172.6000000,52.000,2
    2027-01-09T10:00:30Z,fixed,-43.5000000,172.6000000,52.000,
    2027-01-09T10:00:40Z,reset,,,,
    2027-01-09T10:01:00Z,fixed,-43.5000002,172.6000000,52.000,
    2027-01-09T10:01:30Z,fixed,-43.5000002,172.6000000,52.000,
    """
  expect run_on(logged, note_a).stdout.contains("""
    marker           lat           lon  height   fixes  spread  in height
    A       -43.50000010  172.60000000  50.000  2 of 2   0.022      0.000
    """)
}

test "the CSV has only confirmed markers, and the rest are named beside it" with scenarios {
  written = "time,marker\n2027-01-09T10:00:10Z,\"Pin, NE\"\n2027-01-09T10:15:30Z,B\n,C\n"
  expect run_on(log, written, "--csv") == CommandResult {
    exit_code: 1,
    stdout: "marker,east,north,height,fixes\n\"Pin, NE\",100.010,200.000,50.020,2\n",
    stderr: "standover: visit again: B, C\n",
  }
}

test "each threshold can withhold a confirmation" with scenarios {
  (option, why) = each(
    ("-t 0.019", "its 2 fixes conflict, by up to 0.020 m"),
    ("--height-tolerance 0.039", "its 2 fixes conflict only in height, by up to 0.040 m"),
    ("--fixes 5", "only 2 independent fixes: reset the receiver, and take 3 more"),
    ("--min-stay 31s", "no stop in the log"),
    ("--max-gap 29s", "no stop in the log"),
    ("--radius 0.019 -t 0.01", "only 1 independent fix"),
    ("--min-sats 10", "no usable fix"),
    ("--max-pdop 2.4", "no usable fix"),
    ("--max-accuracy 0.019", "no usable fix"),
  )
  result = run_on(log, note_a, option)
  expect result.exit_code == 1
  expect result.stdout.contains("A       {why}")
}

test "a senseless threshold is refused" with scenarios {
  option = each(
    "--fixes 1",
    "-t 30",
    "-t 0",
    "-t 0.0001",
    "--min-loss -1s",
    "--max-pdop nan",
    "--height-tolerance 0",
  )
  result = run_on(log, note_a, option)
  expect result.exit_code == 2 and result.stdout == ""
}

test "bad input is refused, and nothing is reported" with scenarios {
  expect run_on(note_a, log) == refusal("log:1: the header has no column named status")
  expect run_on(log + "\n" + log.lines()[1], note_a) == refusal("log:10: time goes backwards")
  expect run_on(log, "time,marker\n") == refusal("notes: no marker is named")
}

test "a file that can't be read is refused, by the name that it was given" with scenarios {
  scenarios.run(main, autostart: false, files: [("day", log), ("book", note_a)], () => {
    expect run_command("day x") == refusal("\"x\": no such file or folder")
    expect run_command("book day") == refusal("book:1: the header has no column named status")
  })
}

test "a damaged log is reported on or refused, and never crashes" (position: u16, byte: u8?)
    with scenarios {
  var damaged = copy log.bytes
  at = Int(position) % damaged.size
  if byte is some(value) { damaged[at] = value } else { damaged.truncate(at) }
  result = run_on(damaged, note_a)
  expect result.exit_code <= 2
  expect (result.exit_code == 2) == result.stdout.is_empty()
  if result.exit_code == 2 { expect result.stderr.starts_with("standover: log:") }
}

test "a byte that no cell can hold is refused with its line, wherever it falls" with scenarios {
  byte: u8 = each(0xff, '"')
  for at in 0..log.size {
    var damaged = copy log.bytes
    damaged[at] = byte
    result = run_on(damaged, note_a)
    expect result.exit_code == 2 and result.stdout == ""
    expect result.stderr.starts_with("standover: log:{log[..at].count("\n") + 1}: ")
  }
}

test "notes that were saved as Latin-1 are refused with their line" with scenarios {
  expect run_on(log, concat([note_a, ",M", [0xe4], "nty\n"]))
    == refusal("notes:3: this isn't UTF-8 text")
}

test "two ditto marks in the notes don't swallow the marker between them" with scenarios {
  written =
    "time,marker,remark\n,A,iron pin\n2027-01-09T10:00:10Z,A,\"\n2027-01-09T10:15:30Z,B,\"\n"
  result = run_on(log, written)
  expect result.exit_code == 2 and result.stdout == ""
  expect result.stderr.starts_with("standover: notes:3: ")
}

// The place that wins the vote, by the rule in README.md.
fn winner(places: [Place]) -> Place? {
  places.first_where(place => {
    votes = places.count(each => each == place)
    votes >= 2
      and 2 * votes > places.size
      and places.all(other => other == place or 2 * places.count(each => each == other) <= votes)
  })
}

test "on a noisy slope, the report matches what really happened" (plan: Plan) with scenarios {
  day = Forest(plan)
  result = run_on(day.log, day.notes)
  var confirmed = 0
  for pin in Pin.all {
    places = day.measured.get(pin)?.values() else []
    accepted = row_of(result.stdout, "ACCEPTED COORDINATES", pin.name)
    expect (row_of(result.stdout, "VISIT AGAIN", pin.name) is none) == (winner(places) is not none)
    if winner(places) is some(place) {
      confirmed += 1
      some([_, east, north, height, votes, "of", total, _, _]) =
        accepted else panic("no row for {pin.name}")
      expect is_about(east, place.east, 10.0) and is_about(north, place.north, 10.0)
      expect is_about(height, place.height, 20.0)
      expect (votes, total) == ("{places.count(each => each == place)}", "{places.size}")
    } else {
      expect accepted is none
    }
  }

  expect result.exit_code == if confirmed == Pin.all.size { 0 } else { 1 }
  expect not result.stdout.contains("NOTES MADE AT NO STOP")
}

test "--nmea and --pole need each other, and a height that makes sense" with scenarios {
  flags = each("--nmea", "--pole 2", "--nmea --pole -1", "--nmea --pole nan", "--nmea --pole 2m")
  result = run_on(log, note_a, flags)
  expect result.exit_code == 2 and result.stdout == "" and result.stderr.contains("--pole")
}
