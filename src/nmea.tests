import time
import server/scenarios { CommandResult }
import ./command { note_at_five, refusal }
import ./csv_log
import ./fieldwork { usual }
import ./main { run_on }
import ./recording { gga, gsa, gst, lost, record, rmc, sentence, two_fixes }
import ./twin_logs { Twins }

fn readings_of(bodies: [Text], tolerance: Tolerance = usual.tolerance) -> List<Reading> {
  parse(sentences.scan(record(bodies)).sound, tolerance).readings
}

fn problem(bodies: [Text], tolerance: Tolerance = usual.tolerance) -> Text {
  _ = readings_of(bodies, tolerance) catch e {
    return match e {
      sheet.Invalid(invalid) => "{invalid.line}: {invalid.message}"
      Missing(missing) => missing.name
    }
  }

  "none"
}

test "each quality has its status" {
  readings = readings_of([rmc()] + List.filled_by(10, quality => gga(quality, quality)))
  expect readings.map(each => each.status)
    == [:lost, :single, :dgps, :single, :fixed, :float, :lost, :lost, :lost, :dgps]
  expect readings.all(each => (each.position is none) == (each.status is :lost))
}

test "the height is the altitude plus the separation, and is rounded as in a CSV log" {
  (separation, height) =
    each(("18.000", "70.0005"), ("", "52.0005"), ("-60.0004", "-7.9999"), ("12.07", "64.0705"))
  readings = readings_of([rmc(), gga(0, altitude: "52.0005").replace("18.000", separation)])
  csv =
    "time,status,lat,lon,height,pole,sats\n2027-01-08T09:00:00Z,fixed,60.4000000,25.1,{height},0,12"
  expect readings == csv_log.parse(csv, usual.tolerance).readings
}

test "only the four kinds of sentence matter, from any talker, and a GGA needs a time" {
  others: List<Text> = [
    "GNGGA,,x,,,,x", "GNRMC,x,V", "PGRMC,x,A", "GPGSV,x", "GNGGAX,x", "GGA,x", "",
  ]
  bodies = others + [rmc(), gga(1)].map(body => body.replace("GN", each("GP", "BD")))
  expect readings_of(bodies).map(each => "{each.time}") == ["2027-01-08T09:00:01.000Z"]
}

test "a reading has the last GSA and GST before the next reading, however old" {
  readings = readings_of([
    rmc(),
    gga(0, satellites: ""),
    gga(1),
    gsa("9"),
    "GNGGA,,,,,,0,00",
    gsa("6.1"),
    gst("0.0303", "0.0404"),
    gga(2, satellites: "04"),
    gga(3),
    gsa(""),
    gst("0.5", ""),
    gga(4),
    gst("3", "4"),
  ])
  expect readings.map(each => each.signal) == [
    Signal {},
    Signal { satellites: 12.0, pdop: 6.1, accuracy: 51 },
    Signal { satellites: 4.0, pdop: 6.1, accuracy: 51 },
    Signal { satellites: 12.0 },
    Signal { satellites: 12.0, accuracy: 5000 },
  ]
}

test "a reading is dated by the RMCs on either side of it" {
  readings = readings_of([gga(0), rmc(1), gga(5), gga(6), rmc(9, "100127"), rmc(6, "120127")])
  expect readings.map(each => time.date(each.time).day) == [8, 8, 10]
}

test "a log needs a reading and a date, and has to be in order" {
  expect problem([]) == "reading"
  expect problem([rmc(), "GNGGA,,,,,,0,00"]) == "reading"
  expect problem([gga(0), rmc().replace(",A,", ",V,")]) == "date"
  expect problem([rmc(), gga(5), gga(5), lost(4)]) == "4: time goes backwards"
}

test "a value that's needed and can't be read is refused, with its line" {
  (body, name) = each(
    (gga(1).replace("090001", "9:00:01"), "time"),
    (gga(1).replace(",4,", ",,"), "quality"),
    (gga(1, 44), "quality"),
    (lost(1).replace(",0,", ",1,"), "latitude"),
    (gga(1).replace("02506", "18006"), "longitude"),
    (gga(1).replace(",E,", ",N,"), "longitude's hemisphere"),
    (gga(1, 5, altitude: ""), "altitude"),
    (gga(1).replace("18.000", "x"), "geoid separation"),
    (gga(1, satellites: "-1"), "satellite count"),
    (rmc(date: ""), "date"),
    (gsa("x"), "PDOP"),
    (gst("-1", "1"), "latitude error"),
    (gst("", "x"), "longitude error"),
  )
  expect problem([rmc(), gga(0), body]).starts_with("3: can't read the {name} in GN")
}

test "a value that isn't needed isn't read" {
  expect problem([rmc().replace("6024", "x"), gga(0).replace("0.8", "x"), gga(1, 6, "x", "x")])
    == "none"
}

test "values that are out of range together are refused" {
  expect problem([rmc(), gga(0, altitude: "99999.000")]).starts_with("2: the height is beyond")
  expect problem([gst("99999999", "99999999")]).starts_with("1: the accuracy is beyond")
}

test "a fixed reading is refused if a last digit is worth more than the tolerance" {
  (body, worth) = each(
    (gga(0, minutes: "24.000"), Tolerance { horizontal: 1852, vertical: 1 }),
    (gga(0).replace("06.0000000", "06.00000"), Tolerance { horizontal: 19, vertical: 1 }),
    (gga(0, altitude: "52.1"), Tolerance { horizontal: 1, vertical: 100 }),
  )
  finer = Tolerance {
    horizontal: max(worth.horizontal - 1, 1),
    vertical: max(worth.vertical - 1, 1),
  }

  expect problem([rmc(), body], worth) == "none"
  expect problem([rmc(), body], finer).starts_with("2: ")
  expect problem([rmc(), body], finer).contains("too coarse")
  expect problem([rmc(), body.replace(",4,", ",5,")], finer) == "none"
}

test "positions are measured from the first fix, as in a CSV log" {
  (far, farther) = (gga(0, 1).replace("6024", "0000"), gga(3).replace("6024", "6324"))
  readings = readings_of([rmc(), far, gga(1), gga(2, minutes: "24.0006000")])
  expect readings.map(each => each.position?.ground.north) == [none, 0, 1114]
  expect problem([rmc(), gga(1), farther]).starts_with("3: this is over 250 km")
}

test "an NMEA log is judged as a log in degrees" with scenarios {
  recorded = record([
    "GNGGA,,,,,,0,00,99.99,,,,,,",
    "GNRMC,085955.00,V,,,,,0.0,,060180,,,N",
    gga(0),
    rmc(),
    "GPGSV,1,1,01,02,45,120,40",
    gga(10),
    lost(15),
    gga(20, 5, minutes: "24.0002000"),
    gga(30, 4, "52.010", "24.0000060"),
    gga(40, 4, "52.010", "24.0000060"),
  ])
  stdout = """
    1 of 1 marker confirmed, by at least 2 fixes within 0.030 m (0.060 m in height).

    ACCEPTED COORDINATES
    marker          lat          lon  height   fixes  spread  in height
    A       60.40000005  25.10000000  68.005  2 of 2   0.011      0.010

    """
  expect run_on(recorded, note_at_five, "--nmea --pole 2") == CommandResult { stdout }
}

test "an NMEA log may cross midnight, and go on another day" with scenarios {
  place = "3924.0000000,S,07212.0000000,W"
  recorded = record([
    "GPGGA,235950.00,{place},4,12,0.8,52.000,M,,M,1.0,0000",
    "GPGGA,000000.00,{place},4,12,0.8,52.000,M,,M,1.0,0000",
    "GPRMC,000000.00,A,{place},0.0,,010127,,,R",
    "GPGGA,000005.00,,,,,0,00,99.99,,,,,,",
    "GPGGA,000010.00,,,,,0,00,99.99,,,,,,",
    "GPGGA,150000.00,{place},4,12,0.8,52.500,M,,M,1.0,0000",
    "GPRMC,150000.00,A,{place},0.0,,020127,,,R",
    "GPGGA,150010.00,{place},4,12,0.8,52.500,M,,M,1.0,0000",
  ])
  written = "time,marker\n2026-12-31T20:59:55-03:00,A\n2027-01-02T12:00:05-03:00,A\n"
  stdout = """
    0 of 1 marker confirmed, by at least 2 fixes within 0.030 m (0.060 m in height).

    REJECTED SPELLS
    marker  fix  from (UTC)             for  readings           lat           lon  height   pole  why
    A         1  2026-12-31 23:59:50  0m10s         2  -39.40000000  -72.20000000  52.000  0.000  no other fix agrees
    A         2  2027-01-02 15:00:00  0m10s         2  -39.40000000  -72.20000000  52.500  0.000  no other fix agrees

    VISIT AGAIN
    marker  why
    A       its 2 fixes conflict only in height, by up to 0.500 m: check the pole heights

    """
  expect run_on(recorded, written, "--nmea --pole 0") == CommandResult { exit_code: 1, stdout }
}

test "damaged sentences are counted, and change nothing else" with scenarios {
  recorded = concat([
    "0000,E,4,12,0.8,52.000,M,18.000,M,1.0,0000*55\r\n",
    record([rmc(), gga(0)]),
    sentence(gga(5)).replace("52.000", "57.000"),
    [0xc2, 0xb5, 'b', 1, 7, 0xff],
    record([gga(10), lost(15)]),
    "$GNGGA,090018.00,6024.0000000,",
    record([gga(20, 5), gga(30, 4, "52.008"), gga(40, 4, "52.008")]),
    "${gga(50)}",
  ])
  expected = CommandResult {
    stdout: "marker,lat,lon,height,fixes\nA,60.40000000,25.10000000,68.004,2\n",
    stderr: "standover: log: 3 damaged, first on line 4\n",
  }

  expect run_on(recorded, note_at_five, "--nmea --pole 2 --csv") == expected
}

test "GSA, GST and the satellite count can each make a fix weak" with scenarios {
  recorded = record(
    [rmc(), gga(0), gsa("6.0"), gst("0.030", "0.040"), gga(10), gga(15, 5), gga(20, 5)]
      + [gga(30), gsa("6.1"), gga(40), gga(45, 5), gga(50, 5)]
      + [gga(60), gsa("1.7"), gst("0.040", "0.040"), gga(70), gga(75, 7), gga(80, 7)]
      + [gga(90, satellites: "04"), gst("0.010", "0.010"), gga(100, satellites: "04")]
  )
  stdout = """
    0 of 1 marker confirmed, by at least 2 fixes within 0.030 m (0.060 m in height).

    REJECTED SPELLS
    marker  fix  from (UTC)             for  readings          lat          lon  height   pole  why
    A         1  2027-01-08 09:00:00  0m10s         2  60.40000000  25.10000000  68.000  2.000  no other fix agrees
    A         2  2027-01-08 09:00:30  0m10s         2  60.40000000  25.10000000  68.000  2.000  weak signal
    A         3  2027-01-08 09:01:00  0m10s         2  60.40000000  25.10000000  68.000  2.000  weak signal
    A         4  2027-01-08 09:01:30  0m10s         2  60.40000000  25.10000000  68.000  2.000  weak signal

    VISIT AGAIN
    marker  why
    A       only 1 independent fix: reset the receiver, and take 1 more

    """
  expect run_on(recorded, note_at_five, "--nmea --pole 2") == CommandResult { exit_code: 1, stdout }
}

test "a log with no reading or no date is refused, and its damage is still counted" with scenarios {
  (recorded, message) = each(
    (record([gga(0)]), "no RMC sentence has status A, so there's no date"),
    (
      "$GNGGA\n",
      "1 damaged, first on line 1\nstandover: log: no GGA sentence has a time, so there's no reading",
    ),
  )
  expect run_on(recorded, note_at_five, "--nmea --pole 2") == refusal("log: {message}")
}

test "an NMEA log gets what the same readings get from a CSV log" (seed: u32) with scenarios {
  twins = Twins(seed)
  for flags in ["", "--csv", "--min-stay 0s -t 0.002"] {
    (direct, converted) = (
      run_on(twins.nmea.log, twins.nmea.notes, "--nmea --pole 2 {flags}"),
      run_on(twins.csv.log, twins.csv.notes, flags),
    )
    expect converted.exit_code < 2
    expect direct.stdout == converted.stdout and direct.exit_code == converted.exit_code
    expect twins.damaged == 0 or direct.stderr.contains("log: {twins.damaged} damaged, first")
  }
}

test "a sound sentence with any byte in it is reported on or refused" (position: u16, byte: u8?)
    with scenarios {
  bodies = two_fixes() + [gsa("1.7"), gst("0.01", "0.01")]
  var changed = bodies.join("\n").into_bytes()
  at = Int(position) % changed.size
  if byte is some(value) { changed[at] = value } else { changed.remove(at) }
  recorded = record(changed.utf8_lossy().lines().map(line => copy line))
  result = run_on(recorded, note_at_five, "--nmea --pole 2")
  expect result.exit_code <= 2 and (result.exit_code == 2) == result.stdout.is_empty()
}
