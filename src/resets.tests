import server/scenarios { CommandResult }
import ./command { clock }
import ./fieldwork { Day, at_second }
import ./main { run_on }
import ./receiver_log { Status }
import ./recording { gga, lost, record, rmc, two_fixes }

fn noted_at(time: Moment) -> Reset { Reset { line: 2, time } }

// Fixed for a minute, except at seconds 20 and 23.
fn flickering() -> List<Reading> {
  var day = Day {}
  day.stand(20)
  day.stand(1, :float)
  day.stand(2)
  day.stand(1, :lost)
  day.stand(36)
  day.readings
}

test "a reset goes before the only loss within 10 s" {
  times = [10s - 1us, 10s, 13s - 1us, 13s, 23s, 30s, 30s + 1us, 33s, 33s + 1us]
  expect times.map(time => noted_at(at_second(0) + time).find(flickering())) == [
    :unseen,
    :before(20),
    :before(20),
    :ambiguous,
    :ambiguous,
    :ambiguous,
    :before(23),
    :before(23),
    :unseen,
  ]
  expect noted_at(at_second(0)).find([]) is :unseen
}

test "a loss counts once whatever its statuses, and only as far as it's within 10 s" {
  var day = Day {}
  day.stand(5, :lost)
  day.stand(5, :single)
  day.stand(5, :float)
  day.stand(10)
  day.stand(30, :dgps)
  expect [0, 14, 15, 24, 25, 45].map(second => noted_at(at_second(second)).find(day.readings))
    == [:before(0), :before(4), :ambiguous, :ambiguous, :before(25), :before(35)]
}

test "a fixed reading parts two losses, even if all three have one time" {
  readings = [Status.float, :fixed, :lost].map(status => Reading {
    time: at_second(0),
    status,
    position: none,
  })

  expect noted_at(at_second(0)).find(readings) is :ambiguous
}

test "a reset has its reading's time, and two for one reading are one" {
  readings = flickering()
  reset = Reading { time: at_second(20), status: :reset, position: none }
  expect insert(readings, [50, 12, 10].map(second => noted_at(at_second(second))))
    == readings[..20] + [reset] + readings[20..]
}

test "a reset that fits two losses adds nothing, and doesn't undo one that fits either alone" {
  readings = flickering()
  expect insert(readings, [25, 15].map(second => noted_at(at_second(second)))) == readings

  reset = Reading { time: at_second(23), status: :reset, position: none }
  expect insert(readings, [25, 31, 15].map(second => noted_at(at_second(second))))
    == readings[..23] + [reset] + readings[23..]
}

test "a noted reset divides a fix at a short loss, and only if the log shows one" with scenarios {
  at_b = [(200, 4), (210, 4), (211, 5), (212, 4), (222, 4)]
  recorded = record(
    [rmc(), gga(0), gga(10), gga(11, 5), gga(12, 4, "52.004"), gga(22, 4, "52.004")]
      + at_b.map(((second, quality)) => gga(second, quality, minutes: "24.0600000"))
  )
  written = """
    time,marker,reset
    2027-01-08T09:00:05Z,A,
    2027-01-08T09:00:21Z,,YES
    2027-01-08T09:03:42Z,,yes
    2027-01-08T09:03:25Z,B,
    """
  stdout = """
    1 of 2 markers confirmed, by at least 2 fixes within 0.030 m (0.060 m in height).

    ACCEPTED COORDINATES
    marker          lat          lon  height   fixes  spread  in height
    A       60.40000000  25.10000000  68.002  2 of 2   0.000      0.004

    REJECTED SPELLS
    marker  fix  from (UTC)             for  readings          lat          lon  height   pole  why
    B         2  2027-01-08 09:03:20  0m10s         2  60.40100000  25.10000000  68.000  2.000  no other fix agrees
    B         2  2027-01-08 09:03:32  0m10s         2  60.40100000  25.10000000  68.000  2.000  repeats the same fix

    VISIT AGAIN
    marker  why
    B       only 1 independent fix: reset the receiver, and take 1 more

    """
  stderr = "standover: notes: reset on line 4 not seen in the log\n"
  expect run_on(recorded, written, "--nmea --pole 2")
    == CommandResult { exit_code: 1, stdout, stderr }
}

const reset_at_thirty = "time,marker,reset\n2027-01-08T09:00:05Z,A,\n2027-01-08T09:00:30Z,,yes\n"

fn fits_more_than_one(line: Int) -> Text {
  "standover: notes: reset on line {line} fits more than one loss of fix\n"
}

// It's 0.557 m north of the pin, and is `float` for one reading, at second 21.
fn flickering_false_fix() -> List<Text> {
  [(0, 4), (20, 4), (21, 5), (22, 4), (32, 4)].map(
    ((second, quality)) => gga(second, quality, minutes: "24.0003000")
  )
}

test "a flicker before a noted reset doesn't let a false fix outvote a true one" with scenarios {
  recorded = record([rmc()] + flickering_false_fix() + [gga(33, 5), gga(40, 5), gga(41), gga(55)])
  stdout = """
    0 of 1 marker confirmed, by at least 2 fixes within 0.030 m (0.060 m in height).

    REJECTED SPELLS
    marker  fix  from (UTC)             for  readings          lat          lon  height   pole  why
    A         1  2027-01-08 09:00:00  0m20s         2  60.40000500  25.10000000  68.000  2.000  no other fix agrees
    A         1  2027-01-08 09:00:22  0m10s         2  60.40000500  25.10000000  68.000  2.000  repeats the same fix
    A         2  2027-01-08 09:00:41  0m14s         2  60.40000000  25.10000000  68.000  2.000  no other fix agrees

    VISIT AGAIN
    marker  why
    A       its 2 fixes conflict, by up to 0.557 m

    """
  expected = CommandResult { exit_code: 1, stdout, stderr: fits_more_than_one(3) }
  expect run_on(recorded, reset_at_thirty, "--nmea --pole 2") == expected
}

test "a flicker before a noted reset doesn't let one fix confirm a marker" with scenarios {
  recorded = record([rmc()] + flickering_false_fix() + [lost(33), lost(59)])
  stdout = """
    0 of 1 marker confirmed, by at least 2 fixes within 0.030 m (0.060 m in height).

    REJECTED SPELLS
    marker  fix  from (UTC)             for  readings          lat          lon  height   pole  why
    A         1  2027-01-08 09:00:00  0m20s         2  60.40000500  25.10000000  68.000  2.000  no other fix agrees
    A         1  2027-01-08 09:00:22  0m10s         2  60.40000500  25.10000000  68.000  2.000  repeats the same fix

    VISIT AGAIN
    marker  why
    A       only 1 independent fix: reset the receiver, and take 1 more

    """
  expected = CommandResult { exit_code: 1, stdout, stderr: fits_more_than_one(3) }
  expect run_on(recorded, reset_at_thirty, "--nmea --pole 2") == expected
}

const two_agree = "marker,lat,lon,height,fixes\nA,60.40000000,25.10000000,68.005,2\n"

test "a long loss starts a new fix beside a flicker, and the row's marker counts" with scenarios {
  recorded = record(
    [rmc(), gga(0), gga(20), gga(21, 5), gga(22), gga(32), lost(33), lost(38)]
      + [gga(39, 4, "52.010"), gga(55, 4, "52.010")]
  )
  expected = CommandResult { stdout: two_agree, stderr: fits_more_than_one(2) }
  expect run_on(recorded, "time,marker,reset\n{clock(30)},A,yes\n", "--nmea --pole 2 --csv")
    == expected
}

test "the pole counts on a row whose reset fits more than one loss" with scenarios {
  recorded = record(
    [rmc(), gga(0), gga(20), gga(21, 5), gga(22), gga(29), lost(33), lost(38)]
      + [gga(39, 4, "53.610"), gga(55, 4, "53.610")]
  )
  written = "time,marker,pole,reset\n{clock(5)},A,,\n{clock(30)},,3.6,yes\n"
  expected = CommandResult { stdout: two_agree, stderr: fits_more_than_one(3) }
  expect run_on(recorded, written, "--nmea --pole 2 --csv") == expected
}

test "a flicker exactly 10 s before the note leaves a short reset uncounted" with scenarios {
  recorded = record(
    [rmc(), gga(0), gga(19), gga(20, 5), gga(21), gga(29), gga(30, 5)]
      + [gga(32, 4, "52.010"), gga(50, 4, "52.010")]
  )
  stdout = """
    0 of 1 marker confirmed, by at least 2 fixes within 0.030 m (0.060 m in height).

    REJECTED SPELLS
    marker  fix  from (UTC)             for  readings          lat          lon  height   pole  why
    A         1  2027-01-08 09:00:00  0m19s         2  60.40000000  25.10000000  68.000  2.000  no other fix agrees
    A         1  2027-01-08 09:00:32  0m18s         2  60.40000000  25.10000000  68.010  2.000  repeats the same fix

    VISIT AGAIN
    marker  why
    A       only 1 independent fix: reset the receiver, and take 1 more

    """
  expected = CommandResult { exit_code: 1, stdout, stderr: fits_more_than_one(3) }
  expect run_on(recorded, reset_at_thirty, "--nmea --pole 2") == expected
}

test "a flicker exactly 10 s after the note leaves a short reset uncounted" with scenarios {
  recorded =
    record([rmc(), gga(0), gga(29), lost(30), gga(32), gga(39), lost(40), gga(41), gga(55)])
  stdout = """
    0 of 1 marker confirmed, by at least 2 fixes within 0.030 m (0.060 m in height).

    REJECTED SPELLS
    marker  fix  from (UTC)             for  readings          lat          lon  height   pole  why
    A         1  2027-01-08 09:00:00  0m55s         6  60.40000000  25.10000000  68.000  2.000  no other fix agrees

    VISIT AGAIN
    marker  why
    A       only 1 independent fix: reset the receiver, and take 1 more

    """
  expected = CommandResult { exit_code: 1, stdout, stderr: fits_more_than_one(3) }
  expect run_on(recorded, reset_at_thirty, "--nmea --pole 2") == expected
}

test "flickers just over 10 s from the note leave its reset counted" with scenarios {
  (early, late) = (gga(19, 5).replace("19.00", "19.99"), lost(40).replace("40.00", "40.01"))
  recorded = record(
    [rmc(), gga(0), gga(19), early, gga(21), gga(29), gga(30, 5), gga(32, 4, "52.010")]
      + [gga(40, 4, "52.010"), late, gga(41, 4, "52.010"), gga(50, 4, "52.010")]
  )
  expect run_on(recorded, reset_at_thirty, "--nmea --pole 2 --csv")
    == CommandResult { stdout: two_agree }
}

test "a noted reset counts when its one loss is a mix of statuses" with scenarios {
  recorded = record(
    [rmc(), gga(0), gga(29), lost(30), gga(31, 1), gga(32, 2), gga(33, 5)]
      + [gga(34, 4, "52.010"), gga(50, 4, "52.010")]
  )
  written = "time,marker,reset\n{clock(5)},A,\n{clock(27)},,yes\n"
  expect run_on(recorded, written, "--nmea --pole 2 --csv") == CommandResult { stdout: two_agree }
}

// README.md gives these two as limits of the rule for noted resets.
test "a lone flicker is taken for a reset that doesn't show within 10 s of its note"
    with scenarios {
  recorded = record([rmc()] + flickering_false_fix() + [lost(41)])
  stdout = "marker,lat,lon,height,fixes\nA,60.40000500,25.10000000,68.000,2\n"
  expect run_on(recorded, reset_at_thirty, "--nmea --pole 2 --csv") == CommandResult { stdout }
}

test "two true fixes with an uncounted reset between them have just one vote" with scenarios {
  two_false = two_fixes().map(body => body.replace("24.0000000", "24.0003000"))
  two_true = [gga(50), gga(65), gga(66, 5), gga(67), gga(70, 5), gga(71), gga(85)]
  recorded = record(two_false + [lost(41), lost(49)] + two_true)
  written = "time,marker,reset\n{clock(5)},A,\n{clock(70)},,yes\n"
  stdout = "marker,lat,lon,height,fixes\nA,60.40000500,25.10000000,68.000,2\n"
  expected = CommandResult { stdout, stderr: fits_more_than_one(3) }
  expect run_on(recorded, written, "--nmea --pole 2 --csv") == expected
}

test "no noted reset makes two fixes of an unbroken one" (seconds: List<u8>) with scenarios {
  recorded = record([rmc(), gga(0, 5)] + List.filled_by(50, at => gga(5 * at + 1)) + [lost(250)])
  noted = seconds.map(second => "{clock(second)},,yes\n").join("")
  result = run_on(recorded, "time,marker,reset\n{clock(5)},A,\n{noted}", "--nmea --pole 2")
  expect result.exit_code == 1 and result.stdout.contains("A       only 1 independent fix")
}

type Stay = Int where 1 <= it <= 20
type ShortLoss = Int where 1 <= it <= 5
type NoteDelay = Int where -10 <= it <= 10

// A fix stands for some seconds, and then is lost too briefly for that to start a new one. With a
// `note`, the loss is a real reset, which is noted this many seconds after it begins.
data Turn { stay: Stay, loss: ShortLoss, is_float: Bool, note: NoteDelay? }
type Turns = List<Turn> where it.size <= 8

test "a reset that's noted within 10 s never makes one fix count twice" (turns: Turns)
    with scenarios {
  // Each real fix has a height of its own, so they all conflict.
  var bodies = [rmc()] + List.filled_by(11, second => gga(second, 4, "50.000"))
  var written = "time,marker,reset\n{clock(5)},A,\n", now = 11, real_fixes = 1
  for turn in turns + [Turn { stay: 20, loss: 1, is_float: false, note: none }] {
    for second in now..now + turn.stay { bodies.push(gga(second, 4, "{49 + real_fixes}.000")) }
    now += turn.stay
    if turn.note is some(delay) {
      written.add("{clock(now + delay)},,yes\n")
      real_fixes += 1
    }

    for second in now..now + turn.loss {
      bodies.push(if turn.is_float { gga(second, 5) } else { lost(second) })
    }

    now += turn.loss
  }

  result = run_on(record(bodies), written, "--nmea --pole 2")
  expect result.exit_code == 1

  // So every spell is listed as rejected, and those at one height must have one fix number.
  var fix_at_height = Map<Text, Text>()
  for line in result.stdout.lines() {
    ["A", fix, "2027-01-08", _, _, _, _, _, height, ..] = line.words().list() else continue
    expect fix_at_height.get_or_insert(height, fix) == fix
  }

  expect fix_at_height.has("66.000")
}
