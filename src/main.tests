// These tests run the real main on a simulated machine.
import server/scenarios { CommandResult, run_command }
import ./command {
  clock, expect_csv, fixes_from, grid_log, is_about, note_at_five, notes_at, notes_ignoring, outage,
  p1_is_sent_back, refusal, row_of, rows,
}
import ./forest { Forest, Pin, Place, Plan }
import ./recording { gga, gsa, gst, lost, record, rmc, sentence, two_fixes }
import ./twin_logs { Twins }

// Two fixes on A, which are 20 mm apart, and then one on B.
const log = """
  time,status,east,north,height,pole,sats,pdop,accuracy
  2027-01-09T10:00:00Z,fixed,100.000,200.000,52.000,2,9,2.5,0.02
  2027-01-09T10:00:30Z,fixed,100.000,200.000,52.000,,9,2.5,0.02
  2027-01-09T10:00:40Z,reset,,,,,,,
  2027-01-09T10:01:00Z,fixed,100.020,200.000,52.540,2.5,9,2.5,0.02
  2027-01-09T10:01:30Z,fixed,100.020,200.000,52.540,,9,2.5,0.02
  2027-01-09T10:05:00Z,fixed,180.000,200.000,55.000,,9,2.5,0.02
  2027-01-09T10:15:00Z,fixed,180.000,200.000,55.000,,9,2.5,0.02
  2027-01-09T10:16:00Z,fixed,180.000,200.000,55.000,,9,2.5,0.02
  """

const note_a = "time,marker\n2027-01-09T10:00:10Z,A\n"

// Runs `standover log notes` with these flags, on a new machine that has just those two files.
pub fn run_on(log_file: [u8], notes_file: [u8], flags: Str = "") -> CommandResult {
  var result = CommandResult {}
  scenarios.run(main, autostart: false, files: [("log", log_file), ("notes", notes_file)], () => {
    result = run_command("log notes {flags}")
  })

  result
}

test "the crew may leave when every marker is confirmed" with scenarios {
  expect run_on(log, note_a) == CommandResult {
    stdout: """
      1 of 1 marker confirmed, by at least 2 fixes within 0.030 m (0.060 m in height).

      ACCEPTED COORDINATES
      marker     east    north  height   fixes  spread  in height
      A       100.010  200.000  50.020  2 of 2   0.020      0.040

      STOPS WITHOUT A NOTE (each at its first fix, unchecked)
      from (UTC)             for  fixes     east    north  height  nearest marker
      2027-01-09 10:15:00  1m00s      1  180.000  200.000  52.500  79.990 m from A

      """,
  }
}

test "markers that need a visit are listed, and the exit code says so" with scenarios {
  result = run_on(log, note_a + "2027-01-09T10:15:30Z,B\n,C\n")
  expect result.exit_code == 1
  expect result.stdout.contains("""
    REJECTED SPELLS
    marker  fix  from (UTC)             for  readings     east    north  height   pole  why
    B         2  2027-01-09 10:15:00  1m00s         2  180.000  200.000  52.500  2.500  no other fix agrees

    VISIT AGAIN
    marker  why
    B       only 1 independent fix: reset the receiver, and take 1 more
    C       no stop in the log has a note for it
    """)

  expect run_on(log, note_a + "2027-01-09T10:01:10Z,B\n").stdout
    .contains("A       its stop also has a note for another")
}

test "a note in the wrong time zone is listed, and names nothing" with scenarios {
  result = run_on(log, "time,marker\n2027-01-09T10:00:10+01:00,A\n")
  expect result.exit_code == 1
  expect result.stdout.contains("""
    NOTES MADE AT NO STOP
    line  marker  time (UTC)
       2  A       2027-01-09 09:00:10
    """)
}

test "a log in degrees is answered in degrees" with scenarios {
  logged = """
    time,status,lat,lon,height,pole
    2027-01-09T10:00:00Z,fixed,-43.5000000,172.6000000,52.000,2
    2027-01-09T10:00:30Z,fixed,-43.5000000,172.6000000,52.000,
    2027-01-09T10:00:40Z,reset,,,,
    2027-01-09T10:01:00Z,fixed,-43.5000002,172.6000000,52.000,
    2027-01-09T10:01:30Z,fixed,-43.5000002,172.6000000,52.000,
    """
  expect run_on(logged, note_a).stdout.contains("""
    marker           lat           lon  height   fixes  spread  in height
    A       -43.50000010  172.60000000  50.000  2 of 2   0.022      0.000
    """)
}

test "the CSV has only confirmed markers, and the rest are named beside it" with scenarios {
  written = "time,marker\n2027-01-09T10:00:10Z,\"Pin, NE\"\n2027-01-09T10:15:30Z,B\n,C\n"
  expect run_on(log, written, "--csv") == CommandResult {
    exit_code: 1,
    stdout: "marker,east,north,height,fixes\n\"Pin, NE\",100.010,200.000,50.020,2\n",
    stderr: "standover: visit again: B, C\n",
  }
}

test "each threshold can withhold a confirmation" with scenarios {
  (option, why) = each(
    ("-t 0.019", "its 2 fixes conflict, by up to 0.020 m"),
    ("--height-tolerance 0.039", "its 2 fixes conflict only in height, by up to 0.040 m"),
    ("--fixes 5", "only 2 independent fixes: reset the receiver, and take 3 more"),
    ("--min-stay 31s", "no stop in the log"),
    ("--max-gap 29s", "no stop in the log"),
    ("--radius 0.019 -t 0.01", "only 1 independent fix"),
    ("--min-sats 10", "no usable fix"),
    ("--max-pdop 2.4", "no usable fix"),
    ("--max-accuracy 0.019", "no usable fix"),
  )
  result = run_on(log, note_a, option)
  expect result.exit_code == 1
  expect result.stdout.contains("A       {why}")
}

test "a senseless threshold is refused" with scenarios {
  option = each(
    "--fixes 1",
    "-t 30",
    "-t 0",
    "-t 0.0001",
    "--min-loss -1s",
    "--max-pdop nan",
    "--height-tolerance 0",
  )
  result = run_on(log, note_a, option)
  expect result.exit_code == 2 and result.stdout == ""
}

test "bad input is refused, and nothing is reported" with scenarios {
  expect run_on(note_a, log) == refusal("log:1: the header has no column named status")
  expect run_on(log + "\n" + log.lines()[1], note_a) == refusal("log:10: time goes backwards")
  expect run_on(log, "time,marker\n") == refusal("notes: no marker is named")
}

test "a file that can't be read is refused, by the name that it was given" with scenarios {
  scenarios.run(main, autostart: false, files: [("day", log), ("book", note_a)], () => {
    expect run_command("day x") == refusal("\"x\": no such file or folder")
    expect run_command("book day") == refusal("book:1: the header has no column named status")
  })
}

test "a damaged log is reported on or refused, and never crashes" (position: u16, byte: u8?)
    with scenarios {
  var damaged = copy log.bytes
  at = Int(position) % damaged.size
  if byte is some(value) { damaged[at] = value } else { damaged.truncate(at) }
  result = run_on(damaged, note_a)
  expect result.exit_code <= 2
  expect (result.exit_code == 2) == result.stdout.is_empty()
  if result.exit_code == 2 { expect result.stderr.starts_with("standover: log:") }
}

test "a byte that no cell can hold is refused with its line, wherever it falls" with scenarios {
  byte: u8 = each(0xff, '"')
  for at in 0..log.size {
    var damaged = copy log.bytes
    damaged[at] = byte
    result = run_on(damaged, note_a)
    expect result.exit_code == 2 and result.stdout == ""
    expect result.stderr.starts_with("standover: log:{log[..at].count("\n") + 1}: ")
  }
}

test "notes that were saved as Latin-1 are refused with their line" with scenarios {
  expect run_on(log, concat([note_a, ",M", [0xe4], "nty\n"]))
    == refusal("notes:3: this isn't UTF-8 text")
}

test "two ditto marks in the notes don't swallow the marker between them" with scenarios {
  written =
    "time,marker,remark\n,A,iron pin\n2027-01-09T10:00:10Z,A,\"\n2027-01-09T10:15:30Z,B,\"\n"
  result = run_on(log, written)
  expect result.exit_code == 2 and result.stdout == ""
  expect result.stderr.starts_with("standover: notes:3: ")
}

// The place that wins the vote, by the rule in README.md.
fn winner(places: [Place]) -> Place? {
  places.first_where(place => {
    votes = places.count(each => each == place)
    votes >= 2
      and 2 * votes > places.size
      and places.all(other => other == place or 2 * places.count(each => each == other) <= votes)
  })
}

test "on a noisy slope, the report matches what really happened" (plan: Plan) with scenarios {
  day = Forest(plan)
  result = run_on(day.log, day.notes)
  var confirmed = 0
  for pin in Pin.all {
    places = day.measured.get(pin)?.values() else []
    accepted = row_of(result.stdout, "ACCEPTED COORDINATES", pin.name)
    expect (row_of(result.stdout, "VISIT AGAIN", pin.name) is none) == (winner(places) is not none)
    if winner(places) is some(place) {
      confirmed += 1
      some([_, east, north, height, votes, "of", total, _, _]) =
        accepted else panic("no row for {pin.name}")
      expect is_about(east, place.east, 10.0) and is_about(north, place.north, 10.0)
      expect is_about(height, place.height, 20.0)
      expect (votes, total) == ("{places.count(each => each == place)}", "{places.size}")
    } else {
      expect accepted is none
    }
  }

  expect result.exit_code == if confirmed == Pin.all.size { 0 } else { 1 }
  expect not result.stdout.contains("NOTES MADE AT NO STOP")
}

test "a lone unsteady fix is listed for another visit, with each of its spells" with scenarios {
  readings = [
    rows("float", "100.300", [0, 10]),
    rows("fixed", "100.000", [20, 30, 40]),
    rows("fixed", "100.400", [50, 60]),
  ]
  written = notes_at([(30, "Pin"), (100, "Pin"), (200, "Oak")])
  expect run_on(grid_log(readings), written) == CommandResult {
    exit_code: 1,
    stdout: """
      0 of 2 markers confirmed, by at least 2 fixes within 0.030 m (0.060 m in height).

      REJECTED SPELLS
      marker  fix  from (UTC)             for  readings     east    north  height   pole  why
      Pin       -  2027-01-08 09:00:00  0m10s         2  100.300  500.000  50.000  2.000  not fixed
      Pin       1  2027-01-08 09:00:20  0m20s         3  100.000  500.000  50.000  2.000  this fix gave more than one position
      Pin       1  2027-01-08 09:00:50  0m10s         2  100.400  500.000  50.000  2.000  this fix gave more than one position

      NOTES MADE AT NO STOP
      line  marker  time (UTC)
         3  Pin     2027-01-08 09:01:40
         4  Oak     2027-01-08 09:03:20

      VISIT AGAIN
      marker  why
      Pin     too few steady fixes: 1 of 1 gave more than one position
      Oak     no stop in the log has a note for it

      """,
  }
}

test "an NMEA log is judged as a log in degrees" with scenarios {
  recorded = record([
    "GNGGA,,,,,,0,00,99.99,,,,,,",
    "GNRMC,085955.00,V,,,,,0.0,,060180,,,N",
    gga(0),
    rmc(),
    "GPGSV,1,1,01,02,45,120,40",
    gga(10),
    lost(15),
    gga(20, 5, minutes: "24.0002000"),
    gga(30, 4, "52.010", "24.0000060"),
    gga(40, 4, "52.010", "24.0000060"),
  ])
  stdout = """
    1 of 1 marker confirmed, by at least 2 fixes within 0.030 m (0.060 m in height).

    ACCEPTED COORDINATES
    marker          lat          lon  height   fixes  spread  in height
    A       60.40000005  25.10000000  68.005  2 of 2   0.011      0.010

    """
  expect run_on(recorded, note_at_five, "--nmea --pole 2") == CommandResult { stdout }
}

test "an NMEA log may cross midnight, and go on another day" with scenarios {
  place = "3924.0000000,S,07212.0000000,W"
  recorded = record([
    "GPGGA,235950.00,{place},4,12,0.8,52.000,M,,M,1.0,0000",
    "GPGGA,000000.00,{place},4,12,0.8,52.000,M,,M,1.0,0000",
    "GPRMC,000000.00,A,{place},0.0,,010127,,,R",
    "GPGGA,000005.00,,,,,0,00,99.99,,,,,,",
    "GPGGA,000010.00,,,,,0,00,99.99,,,,,,",
    "GPGGA,150000.00,{place},4,12,0.8,52.500,M,,M,1.0,0000",
    "GPRMC,150000.00,A,{place},0.0,,020127,,,R",
    "GPGGA,150010.00,{place},4,12,0.8,52.500,M,,M,1.0,0000",
  ])
  written = "time,marker\n2026-12-31T20:59:55-03:00,A\n2027-01-02T12:00:05-03:00,A\n"
  stdout = """
    0 of 1 marker confirmed, by at least 2 fixes within 0.030 m (0.060 m in height).

    REJECTED SPELLS
    marker  fix  from (UTC)             for  readings           lat           lon  height   pole  why
    A         1  2026-12-31 23:59:50  0m10s         2  -39.40000000  -72.20000000  52.000  0.000  no other fix agrees
    A         2  2027-01-02 15:00:00  0m10s         2  -39.40000000  -72.20000000  52.500  0.000  no other fix agrees

    VISIT AGAIN
    marker  why
    A       its 2 fixes conflict only in height, by up to 0.500 m: check the pole heights

    """
  expect run_on(recorded, written, "--nmea --pole 0") == CommandResult { exit_code: 1, stdout }
}

test "damaged sentences are counted, and change nothing else" with scenarios {
  recorded = concat([
    "0000,E,4,12,0.8,52.000,M,18.000,M,1.0,0000*55\r\n",
    record([rmc(), gga(0)]),
    sentence(gga(5)).replace("52.000", "57.000"),
    [0xc2, 0xb5, 'b', 1, 7, 0xff],
    record([gga(10), lost(15)]),
    "$GNGGA,090018.00,6024.0000000,",
    record([gga(20, 5), gga(30, 4, "52.008"), gga(40, 4, "52.008")]),
    "${gga(50)}",
  ])
  expected = CommandResult {
    stdout: "marker,lat,lon,height,fixes\nA,60.40000000,25.10000000,68.004,2\n",
    stderr: "standover: log: 3 damaged, first on line 4\n",
  }

  expect run_on(recorded, note_at_five, "--nmea --pole 2 --csv") == expected
}

test "GSA, GST and the satellite count can each make a fix weak" with scenarios {
  recorded = record(
    [rmc(), gga(0), gsa("6.0"), gst("0.030", "0.040"), gga(10), gga(15, 5), gga(20, 5)]
      + [gga(30), gsa("6.1"), gga(40), gga(45, 5), gga(50, 5)]
      + [gga(60), gsa("1.7"), gst("0.040", "0.040"), gga(70), gga(75, 7), gga(80, 7)]
      + [gga(90, satellites: "04"), gst("0.010", "0.010"), gga(100, satellites: "04")]
  )
  stdout = """
    0 of 1 marker confirmed, by at least 2 fixes within 0.030 m (0.060 m in height).

    REJECTED SPELLS
    marker  fix  from (UTC)             for  readings          lat          lon  height   pole  why
    A         1  2027-01-08 09:00:00  0m10s         2  60.40000000  25.10000000  68.000  2.000  no other fix agrees
    A         2  2027-01-08 09:00:30  0m10s         2  60.40000000  25.10000000  68.000  2.000  weak signal
    A         3  2027-01-08 09:01:00  0m10s         2  60.40000000  25.10000000  68.000  2.000  weak signal
    A         4  2027-01-08 09:01:30  0m10s         2  60.40000000  25.10000000  68.000  2.000  weak signal

    VISIT AGAIN
    marker  why
    A       only 1 independent fix: reset the receiver, and take 1 more

    """
  expect run_on(recorded, note_at_five, "--nmea --pole 2") == CommandResult { exit_code: 1, stdout }
}

test "fixes that only agree by rounding are refused" with scenarios {
  recorded = record(two_fixes().map(body => body.replace(".0000000", ".0000")))
  expected = refusal("log:2: the position is too coarse for --tolerance: log more decimals")
  expect run_on(recorded, note_at_five, "--nmea --pole 2") == expected
}

test "a log with no reading or no date is refused, and its damage is still counted" with scenarios {
  (recorded, message) = each(
    (record([gga(0)]), "no RMC sentence has status A, so there's no date"),
    (
      "$GNGGA\n",
      "1 damaged, first on line 1\nstandover: log: no GGA sentence has a time, so there's no reading",
    ),
  )
  expect run_on(recorded, note_at_five, "--nmea --pole 2") == refusal("log: {message}")
}

test "--nmea and --pole need each other, and a height that makes sense" with scenarios {
  flags = each("--nmea", "--pole 2", "--nmea --pole -1", "--nmea --pole nan", "--nmea --pole 2m")
  result = run_on(log, note_a, flags)
  expect result.exit_code == 2 and result.stdout == "" and result.stderr.contains("--pole")
}

test "a change of pole applies from its time on, and a pole beside a marker checks it"
    with scenarios {
  written = """
    time,marker,pole
    2027-01-08T09:00:35Z,A,3.60
    2027-01-08T09:00:30Z,,3.0
    2027-01-08T09:00:30Z,,3.6
    2027-01-08T09:00:05Z,A,2
    """
  stdout = "marker,lat,lon,height,fixes\nA,60.40000000,25.10000000,68.003,2\n"
  expect run_on(record(two_fixes("53.606")), written, "--nmea --pole 2.000 --csv")
    == CommandResult { stdout }
}

test "a pole beside a marker doesn't change the height" with scenarios {
  written = "time,marker,pole\n2027-01-08T09:00:35Z,A,3.6\n"
  expected =
    refusal("notes:2: pole is 3.600, but 2.000 is in force then: give the change its own row")
  expect run_on(record(two_fixes("53.606")), written, "--nmea --pole 2") == expected
}

test "notes that only change the pole name no marker" with scenarios {
  written = "time,marker,pole\n2027-01-08T09:00:35Z,,3.6\n"
  expect run_on(record(two_fixes()), written, "--nmea --pole 2")
    == refusal("notes: no marker is named")
}

test "a noted reset divides a fix at a short loss, and only if the log shows one" with scenarios {
  at_b = [(200, 4), (210, 4), (211, 5), (212, 4), (222, 4)]
  recorded = record(
    [rmc(), gga(0), gga(10), gga(11, 5), gga(12, 4, "52.004"), gga(22, 4, "52.004")]
      + at_b.map(((second, quality)) => gga(second, quality, minutes: "24.0600000"))
  )
  written = """
    time,marker,reset
    2027-01-08T09:00:05Z,A,
    2027-01-08T09:00:21Z,,YES
    2027-01-08T09:03:42Z,,yes
    2027-01-08T09:03:25Z,B,
    """
  stdout = """
    1 of 2 markers confirmed, by at least 2 fixes within 0.030 m (0.060 m in height).

    ACCEPTED COORDINATES
    marker          lat          lon  height   fixes  spread  in height
    A       60.40000000  25.10000000  68.002  2 of 2   0.000      0.004

    REJECTED SPELLS
    marker  fix  from (UTC)             for  readings          lat          lon  height   pole  why
    B         2  2027-01-08 09:03:20  0m10s         2  60.40100000  25.10000000  68.000  2.000  no other fix agrees
    B         2  2027-01-08 09:03:32  0m10s         2  60.40100000  25.10000000  68.000  2.000  repeats the same fix

    VISIT AGAIN
    marker  why
    B       only 1 independent fix: reset the receiver, and take 1 more

    """
  stderr = "standover: notes: reset on line 4 not seen in the log\n"
  expect run_on(recorded, written, "--nmea --pole 2")
    == CommandResult { exit_code: 1, stdout, stderr }
}

const reset_at_thirty = "time,marker,reset\n2027-01-08T09:00:05Z,A,\n2027-01-08T09:00:30Z,,yes\n"

fn fits_more_than_one(line: Int) -> Text {
  "standover: notes: reset on line {line} fits more than one loss of fix\n"
}

// It's 0.557 m north of the pin, and is `float` for one reading, at second 21.
fn flickering_false_fix() -> List<Text> {
  [(0, 4), (20, 4), (21, 5), (22, 4), (32, 4)].map(
    ((second, quality)) => gga(second, quality, minutes: "24.0003000")
  )
}

test "a flicker before a noted reset doesn't let a false fix outvote a true one" with scenarios {
  recorded = record([rmc()] + flickering_false_fix() + [gga(33, 5), gga(40, 5), gga(41), gga(55)])
  stdout = """
    0 of 1 marker confirmed, by at least 2 fixes within 0.030 m (0.060 m in height).

    REJECTED SPELLS
    marker  fix  from (UTC)             for  readings          lat          lon  height   pole  why
    A         1  2027-01-08 09:00:00  0m20s         2  60.40000500  25.10000000  68.000  2.000  no other fix agrees
    A         1  2027-01-08 09:00:22  0m10s         2  60.40000500  25.10000000  68.000  2.000  repeats the same fix
    A         2  2027-01-08 09:00:41  0m14s         2  60.40000000  25.10000000  68.000  2.000  no other fix agrees

    VISIT AGAIN
    marker  why
    A       its 2 fixes conflict, by up to 0.557 m

    """
  expected = CommandResult { exit_code: 1, stdout, stderr: fits_more_than_one(3) }
  expect run_on(recorded, reset_at_thirty, "--nmea --pole 2") == expected
}

test "a flicker before a noted reset doesn't let one fix confirm a marker" with scenarios {
  recorded = record([rmc()] + flickering_false_fix() + [lost(33), lost(59)])
  stdout = """
    0 of 1 marker confirmed, by at least 2 fixes within 0.030 m (0.060 m in height).

    REJECTED SPELLS
    marker  fix  from (UTC)             for  readings          lat          lon  height   pole  why
    A         1  2027-01-08 09:00:00  0m20s         2  60.40000500  25.10000000  68.000  2.000  no other fix agrees
    A         1  2027-01-08 09:00:22  0m10s         2  60.40000500  25.10000000  68.000  2.000  repeats the same fix

    VISIT AGAIN
    marker  why
    A       only 1 independent fix: reset the receiver, and take 1 more

    """
  expected = CommandResult { exit_code: 1, stdout, stderr: fits_more_than_one(3) }
  expect run_on(recorded, reset_at_thirty, "--nmea --pole 2") == expected
}

const two_agree = "marker,lat,lon,height,fixes\nA,60.40000000,25.10000000,68.005,2\n"

test "a long loss starts a new fix beside a flicker, and the row's marker counts" with scenarios {
  recorded = record(
    [rmc(), gga(0), gga(20), gga(21, 5), gga(22), gga(32), lost(33), lost(38)]
      + [gga(39, 4, "52.010"), gga(55, 4, "52.010")]
  )
  expected = CommandResult { stdout: two_agree, stderr: fits_more_than_one(2) }
  expect run_on(recorded, "time,marker,reset\n{clock(30)},A,yes\n", "--nmea --pole 2 --csv")
    == expected
}

test "the pole counts on a row whose reset fits more than one loss" with scenarios {
  recorded = record(
    [rmc(), gga(0), gga(20), gga(21, 5), gga(22), gga(29), lost(33), lost(38)]
      + [gga(39, 4, "53.610"), gga(55, 4, "53.610")]
  )
  written = "time,marker,pole,reset\n{clock(5)},A,,\n{clock(30)},,3.6,yes\n"
  expected = CommandResult { stdout: two_agree, stderr: fits_more_than_one(3) }
  expect run_on(recorded, written, "--nmea --pole 2 --csv") == expected
}

test "a flicker exactly 10 s before the note leaves a short reset uncounted" with scenarios {
  recorded = record(
    [rmc(), gga(0), gga(19), gga(20, 5), gga(21), gga(29), gga(30, 5)]
      + [gga(32, 4, "52.010"), gga(50, 4, "52.010")]
  )
  stdout = """
    0 of 1 marker confirmed, by at least 2 fixes within 0.030 m (0.060 m in height).

    REJECTED SPELLS
    marker  fix  from (UTC)             for  readings          lat          lon  height   pole  why
    A         1  2027-01-08 09:00:00  0m19s         2  60.40000000  25.10000000  68.000  2.000  no other fix agrees
    A         1  2027-01-08 09:00:32  0m18s         2  60.40000000  25.10000000  68.010  2.000  repeats the same fix

    VISIT AGAIN
    marker  why
    A       only 1 independent fix: reset the receiver, and take 1 more

    """
  expected = CommandResult { exit_code: 1, stdout, stderr: fits_more_than_one(3) }
  expect run_on(recorded, reset_at_thirty, "--nmea --pole 2") == expected
}

test "a flicker exactly 10 s after the note leaves a short reset uncounted" with scenarios {
  recorded =
    record([rmc(), gga(0), gga(29), lost(30), gga(32), gga(39), lost(40), gga(41), gga(55)])
  stdout = """
    0 of 1 marker confirmed, by at least 2 fixes within 0.030 m (0.060 m in height).

    REJECTED SPELLS
    marker  fix  from (UTC)             for  readings          lat          lon  height   pole  why
    A         1  2027-01-08 09:00:00  0m55s         6  60.40000000  25.10000000  68.000  2.000  no other fix agrees

    VISIT AGAIN
    marker  why
    A       only 1 independent fix: reset the receiver, and take 1 more

    """
  expected = CommandResult { exit_code: 1, stdout, stderr: fits_more_than_one(3) }
  expect run_on(recorded, reset_at_thirty, "--nmea --pole 2") == expected
}

test "flickers just over 10 s from the note leave its reset counted" with scenarios {
  (early, late) = (gga(19, 5).replace("19.00", "19.99"), lost(40).replace("40.00", "40.01"))
  recorded = record(
    [rmc(), gga(0), gga(19), early, gga(21), gga(29), gga(30, 5), gga(32, 4, "52.010")]
      + [gga(40, 4, "52.010"), late, gga(41, 4, "52.010"), gga(50, 4, "52.010")]
  )
  expect run_on(recorded, reset_at_thirty, "--nmea --pole 2 --csv")
    == CommandResult { stdout: two_agree }
}

test "a noted reset counts when its one loss is a mix of statuses" with scenarios {
  recorded = record(
    [rmc(), gga(0), gga(29), lost(30), gga(31, 1), gga(32, 2), gga(33, 5)]
      + [gga(34, 4, "52.010"), gga(50, 4, "52.010")]
  )
  written = "time,marker,reset\n{clock(5)},A,\n{clock(27)},,yes\n"
  expect run_on(recorded, written, "--nmea --pole 2 --csv") == CommandResult { stdout: two_agree }
}

// README.md gives these two as limits of the rule for noted resets.
test "a lone flicker is taken for a reset that doesn't show within 10 s of its note"
    with scenarios {
  recorded = record([rmc()] + flickering_false_fix() + [lost(41)])
  stdout = "marker,lat,lon,height,fixes\nA,60.40000500,25.10000000,68.000,2\n"
  expect run_on(recorded, reset_at_thirty, "--nmea --pole 2 --csv") == CommandResult { stdout }
}

test "two true fixes with an uncounted reset between them have just one vote" with scenarios {
  two_false = two_fixes().map(body => body.replace("24.0000000", "24.0003000"))
  two_true = [gga(50), gga(65), gga(66, 5), gga(67), gga(70, 5), gga(71), gga(85)]
  recorded = record(two_false + [lost(41), lost(49)] + two_true)
  written = "time,marker,reset\n{clock(5)},A,\n{clock(70)},,yes\n"
  stdout = "marker,lat,lon,height,fixes\nA,60.40000500,25.10000000,68.000,2\n"
  expected = CommandResult { stdout, stderr: fits_more_than_one(3) }
  expect run_on(recorded, written, "--nmea --pole 2 --csv") == expected
}

test "no noted reset makes two fixes of an unbroken one" (seconds: List<u8>) with scenarios {
  recorded = record([rmc(), gga(0, 5)] + List.filled_by(50, at => gga(5 * at + 1)) + [lost(250)])
  noted = seconds.map(second => "{clock(second)},,yes\n").join("")
  result = run_on(recorded, "time,marker,reset\n{clock(5)},A,\n{noted}", "--nmea --pole 2")
  expect result.exit_code == 1 and result.stdout.contains("A       only 1 independent fix")
}

type Stay = Int where 1 <= it <= 20
type ShortLoss = Int where 1 <= it <= 5
type NoteDelay = Int where -10 <= it <= 10

// A fix stands for some seconds, and then is lost too briefly for that to start a new one. With a
// `note`, the loss is a real reset, which is noted this many seconds after it begins.
data Turn { stay: Stay, loss: ShortLoss, is_float: Bool, note: NoteDelay? }
type Turns = List<Turn> where it.size <= 8

test "a reset that's noted within 10 s never makes one fix count twice" (turns: Turns)
    with scenarios {
  // Each real fix has a height of its own, so they all conflict.
  var bodies = [rmc()] + List.filled_by(11, second => gga(second, 4, "50.000"))
  var written = "time,marker,reset\n{clock(5)},A,\n", now = 11, real_fixes = 1
  for turn in turns + [Turn { stay: 20, loss: 1, is_float: false, note: none }] {
    for second in now..now + turn.stay { bodies.push(gga(second, 4, "{49 + real_fixes}.000")) }
    now += turn.stay
    if turn.note is some(delay) {
      written.add("{clock(now + delay)},,yes\n")
      real_fixes += 1
    }

    for second in now..now + turn.loss {
      bodies.push(if turn.is_float { gga(second, 5) } else { lost(second) })
    }

    now += turn.loss
  }

  result = run_on(record(bodies), written, "--nmea --pole 2")
  expect result.exit_code == 1

  // So every spell is listed as rejected, and those at one height must have one fix number.
  var fix_at_height = Map<Text, Text>()
  for line in result.stdout.lines() {
    ["A", fix, "2027-01-08", _, _, _, _, _, height, ..] = line.words().list() else continue
    expect fix_at_height.get_or_insert(height, fix) == fix
  }

  expect fix_at_height.has("66.000")
}

test "an NMEA log gets what the same readings get from a CSV log" (seed: u32) with scenarios {
  twins = Twins(seed)
  for flags in ["", "--csv", "--min-stay 0s -t 0.002"] {
    (direct, converted) = (
      run_on(twins.nmea.log, twins.nmea.notes, "--nmea --pole 2 {flags}"),
      run_on(twins.csv.log, twins.csv.notes, flags),
    )
    expect converted.exit_code < 2
    expect direct.stdout == converted.stdout and direct.exit_code == converted.exit_code
    expect twins.damaged == 0 or direct.stderr.contains("log: {twins.damaged} damaged, first")
  }
}

test "a sound sentence with any byte in it is reported on or refused" (position: u16, byte: u8?)
    with scenarios {
  bodies = two_fixes() + [gsa("1.7"), gst("0.01", "0.01")]
  var changed = bodies.join("\n").into_bytes()
  at = Int(position) % changed.size
  if byte is some(value) { changed[at] = value } else { changed.remove(at) }
  recorded = record(changed.utf8_lossy().lines().map(line => copy line))
  result = run_on(recorded, note_at_five, "--nmea --pole 2")
  expect result.exit_code <= 2 and (result.exit_code == 2) == result.stdout.is_empty()
}

// The pole leans by 60 mm for the first 25 s of the first fix.
fn leaning_at_first() -> List<Text> {
  [
    rows("fixed", "100.060", [0, 5, 10, 15, 20, 25]),
    rows("fixed", "100.000", [30, 35, 40]),
    rows("reset", "", [41]),
    rows("float", "100.300", [45]),
    rows("fixed", "100.006", [50, 55, 60], "52.004"),
  ]
}

const p1_is_confirmed = """
  1 of 1 marker confirmed, by at least 2 fixes within 0.030 m (0.060 m in height).

  ACCEPTED COORDINATES
  marker     east    north  height   fixes  spread  in height
  P1      100.003  500.000  50.002  2 of 2   0.006      0.004

  """

const p1_as_csv = "marker,east,north,height,fixes\nP1,100.003,500.000,50.002,2\n"

test "ignoring a lean saves the fix, and the report says what was left out" with scenarios {
  written = ["{clock(5)},P1,", "{clock(0)},,{clock(25)}", "{clock(600)},,{clock(660)}"]
  stdout = p1_is_confirmed
    + "\nLine 3 of the notes ignores 6 positions.\nLine 4 of the notes ignores 0 positions.\n"
  expect run_on(grid_log(leaning_at_first()), notes_ignoring(written)) == CommandResult { stdout }
}

test "a stretch includes its end, and may leave too little of a fix" with scenarios {
  written = ["{clock(5)},P1,", "{clock(0)},,{clock(30)}"]
  expect run_on(grid_log(leaning_at_first()), notes_ignoring(written), "--csv") == p1_is_sent_back
}

test "what's left out is counted last, whatever its status, and isn't rejected" with scenarios {
  stdout = """
    0 of 1 marker confirmed, by at least 2 fixes within 0.030 m (0.060 m in height).

    VISIT AGAIN
    marker  why
    P1      no usable fix

    Line 2 of the notes ignores 13 positions.

    """
  expected = CommandResult { exit_code: 1, stdout }
  expect run_on(grid_log(leaning_at_first()), notes_ignoring(["{clock(0)},P1,{clock(60)}"]))
    == expected
}

test "stretches may overlap, and a row may give both a stretch and a marker" with scenarios {
  readings = [
    rows("fixed", "100.000", [0, 5, 10]),
    rows("fixed", "100.150", [15, 20, 25]),
    rows("float", "100.400", [30]),
    rows("fixed", "100.150", [35, 40]),
    rows("reset", "", [41]),
    rows("fixed", "100.006", [50, 55, 60], "52.004"),
  ]
  written = ["{clock(40)},,{clock(40)}", "{clock(15)},P1,{clock(40)}"]
  stdout = p1_is_confirmed
    + "\nLine 2 of the notes ignores 1 position.\nLine 3 of the notes ignores 6 positions.\n"
  expect run_on(grid_log(readings), notes_ignoring(written)) == CommandResult { stdout }
}

test "fixes that are ignored whole are no rivals, and --csv doesn't count them" with scenarios {
  readings = [
    fixes_from(0, ["100.080", "100.084", "100.000"]),
    rows("reset", "", [80]),
    fixes_from(90, ["100.006"], height: "52.004"),
  ]
  written = ["{clock(30)},,{clock(40)}", "{clock(65)},P1,", "{clock(0)},,{clock(10)}"]
  expect run_on(grid_log(readings), notes_ignoring(written), "--csv")
    == CommandResult { stdout: p1_as_csv }
}

test "ignored fixes without a note hold no marker back" with scenarios {
  readings = [
    fixes_from(0, ["100.000"]),
    rows("reset", "", [20]),
    fixes_from(30, ["100.006"], height: "52.004"),
    outage(50),
    fixes_from(240, ["100.500", "100.504"]),
  ]
  written = ["{clock(5)},P1,", "{clock(240)},,{clock(250)}", "{clock(270)},,{clock(280)}"]
  expect run_on(grid_log(readings), notes_ignoring(written), "--csv")
    == CommandResult { stdout: p1_as_csv }
}

test "an NMEA log's positions are ignored too" with scenarios {
  recorded = record(
    [rmc()]
      + List.filled_by(5, at => gga(5 * at, minutes: "24.0000400"))
      + [gga(25), gga(30), gga(35), gga(37, 5), gga(40), gga(45), gga(50)]
  )
  written = """
    time,marker,reset,ignore_until
    2027-01-08T09:00:00Z,,,2027-01-08T11:00:22+02:00
    2027-01-08T09:00:30Z,P1,,
    2027-01-08T09:00:36Z,,yes,
    """
  stdout = "marker,lat,lon,height,fixes\nP1,60.40000000,25.10000000,68.000,2\n"
  expect run_on(recorded, written, "--nmea --pole 2 --csv") == CommandResult { stdout }
}

test "a bad stretch is refused with its line, and a stretch names no marker" with scenarios {
  (row, message) = each(
    ("{clock(25)},P1,{clock(24)}", "notes:3: ignore_until is earlier than time"),
    (",P1,{clock(25)}", "notes:3: a row with an ignore_until needs a time"),
    ("{clock(25)},,", "notes:3: marker is blank"),
    ("{clock(25)},,{clock(30)}", "notes: no marker is named"),
  )
  expect run_on(grid_log(leaning_at_first()), notes_ignoring(["{clock(0)},,{clock(5)}", row]))
    == refusal(message)
}

type Cuts = List<(u16, u8)> where 1 <= it.size <= 8

// Each cut picks a row of the log to begin at, and how many more to take in.
test "no stretch gives a pin another's place, or a fix too many" (plan: Plan, cuts: Cuts)
    with scenarios {
  day = Forest(plan)
  logged = day.log.lines()[1..].map(line => line.split(',').list())
  var written = day.notes.replace("\n", ",\n").replace("marker,", "marker,ignore_until")
  var ending = "\n\n"
  for (start, length) in cuts {
    first = Int(start) % logged.size
    rows_cut = logged[first..].first_items(Int(length) + 1)
    written.add("{rows_cut[0][0]},,{rows_cut[rows_cut.size - 1][0]}\n")
    count = rows_cut.count(cells => not cells[2].is_empty())
    noun = if count == 1 { "position" } else { "positions" }
    ending.add("Line {written.count("\n")} of the notes ignores {count} {noun}.\n")
  }

  report = run_on(day.log, written).stdout
  expect report.ends_with(ending) and not report.contains("NOTES MADE AT NO STOP")
  for pin in Pin.all {
    some([_, east, north, height, votes, "of", total, _, _]) =
      row_of(report, "ACCEPTED COORDINATES", pin.name) else continue

    // What's left of a fix may be as few as three readings, so it scatters as much as they do.
    stood = day.stood.get(pin)?.values() else []
    there = stood.count(
      place => is_about(east, place.east, 30.0)
        and is_about(north, place.north, 30.0)
        and is_about(height, place.height, 60.0)
    )
    expect votes.to_int() is some(count) and count <= there
    expect total.to_int() is some(all) and all <= stood.size
  }
}

test "one stray reading doesn't cancel the fix that was carried to a pin" with scenarios {
  (status, east) = each(("float", "102.000"), ("fixed", "102.110"))
  readings = [
    rows("fixed", "100.000", [0, 10]),
    rows("reset", "", [11]),
    rows("fixed", "100.000", [20, 30]),
    rows("fixed", "100.500", [31]),
    rows("fixed", "101.000", [32]),
    rows("fixed", "101.500", [33]),
    rows("fixed", "102.000", [34, 38, 42]),
    rows(status, east, [43]),
    rows("fixed", "102.000", [44, 48, 52]),
  ]
  expect_csv(readings, [(50, "P1")], 1, "")
}

test "fixes count across their flickers, but a leap between two stays still shows" with scenarios {
  readings = [
    rows("fixed", "100.000", [0, 4, 8]),
    rows("float", "100.200", [9]),
    rows("fixed", "100.000", [10, 14, 18]),
    rows("reset", "", [19]),
    rows("fixed", "100.006", [20, 24, 28]),
    rows("fixed", "100.116", [29]),
    rows("fixed", "100.006", [30, 34, 38]),
    rows("reset", "", [39]),
    rows("fixed", "100.003", [40, 44, 48]),
    rows("float", "100.300", [49]),
    rows("single", "101.000", [53]),
    rows("fixed", "100.003", [54, 58, 62]),
    rows("fixed", "200.000", [300, 305, 310]),
    rows("float", "200.200", [311]),
    rows("fixed", "200.060", [312, 322]),
    rows("reset", "", [323]),
    rows("fixed", "200.000", [330, 340]),
  ]
  expect_csv(readings, [(14, "A"), (305, "B")], 1, "A,100.003,500.000,50.000,3\n")
}

// Each fix stands at (0, 60 mm) for half of its time, and at (60 mm, 0) for the other half.
test "fixes that are split between two places don't confirm a third" with scenarios {
  readings = [0, 30].map(
    start => rows("fixed", "100.000", [start, start + 5, start + 10]).replace("500.000", "500.060")
      + rows("fixed", "100.060", [start + 15, start + 20, start + 25])
      + rows("reset", "", [start + 26])
  )
  expect_csv(readings, [(5, "P1")], 1, "")
}

// Two fixes in degrees. Each place is a latitude, a longitude and a height.
fn log_in_degrees(first: Str, second: Str) -> Text {
  """
    time,status,lat,lon,height,pole
    {clock(0)},fixed,{first},2
    {clock(10)},fixed,{first},2
    {clock(11)},reset,,,,
    {clock(20)},fixed,{second},2
    {clock(30)},fixed,{second},2
    """
}

test "a CSV log whose fixes may only agree by rounding is refused" with scenarios {
  logged = log_in_degrees("60.400001,25.100002,52.004", "60.400001,25.100002,52.004")
  expect run_on(logged, notes_at([(5, "P1")]), "--csv")
    == refusal("log:2: the position is too coarse for --tolerance: log more decimals")
}

test "a CSV log isn't too coarse because a spreadsheet dropped its final zeros" with scenarios {
  logged = log_in_degrees("60.4,25.1,52", "60.4000002,25.1,52.01")
  expect run_on(logged, notes_at([(5, "P1")]), "--csv") == CommandResult {
    stdout: "marker,lat,lon,height,fixes\nP1,60.40000010,25.10000000,50.005,2\n",
  }
}

type Places = Int where 0 <= it <= 9
type Apart = Int where 0 <= it <= 1000
data Rounding { is_in_degrees: Bool, horizontal: Places, vertical: Places, drops_zeros: Bool }

fn Rounding.write(self, value: F64, places: Int) -> Text {
  text = value.to_fixed(places)
  if not @drops_zeros or places == 0 { return text }

  var end = text.size
  while text[end - 1] == '0' { end -= 1 }
  text[..end].trim_suffix(".")
}

// The second fix is really `apart` millimetres north of the first, or above it. Rounding each by
// half of the tolerance can hide as much again, but no more.
test "however a log is rounded, fixes that are twice the tolerance apart never confirm a marker" (
  rounding: Rounding,
  apart: Apart,
  is_above: Bool,
) with scenarios {
  (columns, unit) = if rounding.is_in_degrees {
    ("lat,lon", 111_412.0)
  } else {
    ("north,east", 1.0)
  }

  var text = "time,status,{columns},height,pole\n"
  for (start, offset) in [(0, 0.0), (20, F64(apart) / 1000.0)] {
    (north, up) = if is_above { (0.0, offset) } else { (offset, 0.0) }
    place = rounding.write(60.0 + north / unit, rounding.horizontal)
      + ",{rounding.write(25.111111111, rounding.horizontal)}"
      + ",{rounding.write(52.111111111 + up, rounding.vertical)}"
    for second in [start, start + 10] { text.add("{clock(second)},fixed,{place},2\n") }
    text.add("{clock(start + 11)},reset,,,,\n")
  }

  result = run_on(text, note_at_five, "--csv")
  if apart > (if is_above { 120 } else { 60 }) { expect result.exit_code != 0 }

  is_fine =
    rounding.horizontal >= (if rounding.is_in_degrees { 7 } else { 2 }) and rounding.vertical >= 2
  expect (result.exit_code == 2) == not is_fine
}

test "an ignored round trip doesn't give the pin the opening's coordinates" with scenarios {
  readings = [
    rows("fixed", "100.000", [0, 10]),
    rows("reset", "", [11]),
    rows("fixed", "100.000", [20, 30]),
    rows("fixed", "100.500", [31]),
    rows("fixed", "101.000", [32]),
    rows("fixed", "101.500", [33]),
    rows("fixed", "102.000", [34, 44, 54]),
    rows("fixed", "101.500", [55]),
    rows("fixed", "101.000", [56]),
    rows("fixed", "100.500", [57]),
    rows("fixed", "100.000", [58, 68]),
  ]
  written = ["{clock(50)},P1,", "{clock(31)},,{clock(57)}"]
  expect run_on(grid_log(readings), notes_ignoring(written), "--csv") == p1_is_sent_back
}

// The fix at `east` millimetres slips 0.45 m at second 31, and is back from 50 to 54.
fn slip_and_return(east: Int) -> Text {
  steps: List<(Int, List<Int>)> = [
    (0, [20, 30]),
    (150, [31]),
    (300, [32]),
    (450, [33, 40, 47]),
    (300, [48]),
    (150, [49]),
    (0, [50, 54]),
  ]
  steps.map(((lean, seconds)) => rows("fixed", geometry.metres(east + lean), seconds)).join("")
    + rows("reset", "", [55])
}

test "an ignored slip doesn't hide the true fixes that follow two false ones" with scenarios {
  readings = [
    rows("fixed", "100.600", [0, 10]),
    rows("reset", "", [11]),
    slip_and_return(100_600),
    fixes_from(60, ["100.000", "100.000", "100.000"]),
  ]
  written = ["{clock(5)},P1,", "{clock(31)},,{clock(49)}"]
  expect run_on(grid_log(readings), notes_ignoring(written), "--csv") == p1_is_sent_back
}

test "a false fix after an ignored slip doesn't cost a marker its later fixes" with scenarios {
  readings = [slip_and_return(100_000), fixes_from(60, ["99.400", "100.006", "100.003"])]
  stdout = "marker,east,north,height,fixes\nP1,100.003,500.000,50.000,3\n"
  written = ["{clock(25)},P1,", "{clock(31)},,{clock(54)}"]
  expect run_on(grid_log(readings), notes_ignoring(written), "--csv") == CommandResult { stdout }
}
