import time
import ./fieldwork { usual }
import ./recording { gga, gsa, gst, lost, record, rmc }

fn readings_of(bodies: [Text], tolerance: Tolerance = usual.tolerance) -> List<Reading> {
  parse(sentences.scan(record(bodies)).sound, tolerance).readings
}

fn problem(bodies: [Text], tolerance: Tolerance = usual.tolerance) -> Text {
  _ = readings_of(bodies, tolerance) catch e {
    return match e {
      sheet.Invalid(invalid) => "{invalid.line}: {invalid.message}"
      Missing(missing) => missing.name
    }
  }

  "none"
}

test "each quality has its status" {
  readings = readings_of([rmc()] + List.filled_by(10, quality => gga(quality, quality)))
  expect readings.map(each => each.status)
    == [:lost, :single, :dgps, :single, :fixed, :float, :lost, :lost, :lost, :dgps]
  expect readings.all(each => (each.position is none) == (each.status is :lost))
}

test "the height is the altitude plus the separation, and is rounded as in a CSV log" {
  (separation, height) =
    each(("18.000", "70.0005"), ("", "52.0005"), ("-60.0004", "-7.9999"), ("12.07", "64.0705"))
  readings = readings_of([rmc(), gga(0, altitude: "52.0005").replace("18.000", separation)])
  csv =
    "time,status,lat,lon,height,pole,sats\n2027-01-08T09:00:00Z,fixed,60.4000000,25.1,{height},0,12"
  expect readings == receiver_log.parse(csv, usual.tolerance).readings
}

test "only the four kinds of sentence matter, from any talker, and a GGA needs a time" {
  others: List<Text> = [
    "GNGGA,,x,,,,x", "GNRMC,x,V", "PGRMC,x,A", "GPGSV,x", "GNGGAX,x", "GGA,x", "",
  ]
  bodies = others + [rmc(), gga(1)].map(body => body.replace("GN", each("GP", "BD")))
  expect readings_of(bodies).map(each => "{each.time}") == ["2027-01-08T09:00:01.000Z"]
}

test "a reading has the last GSA and GST before the next reading, however old" {
  readings = readings_of([
    rmc(),
    gga(0, satellites: ""),
    gga(1),
    gsa("9"),
    "GNGGA,,,,,,0,00",
    gsa("6.1"),
    gst("0.0303", "0.0404"),
    gga(2, satellites: "04"),
    gga(3),
    gsa(""),
    gst("0.5", ""),
    gga(4),
    gst("3", "4"),
  ])
  expect readings.map(each => each.signal) == [
    Signal {},
    Signal { satellites: 12.0, pdop: 6.1, accuracy: 51 },
    Signal { satellites: 4.0, pdop: 6.1, accuracy: 51 },
    Signal { satellites: 12.0 },
    Signal { satellites: 12.0, accuracy: 5000 },
  ]
}

test "a reading is dated by the RMCs on either side of it" {
  readings = readings_of([gga(0), rmc(1), gga(5), gga(6), rmc(9, "100127"), rmc(6, "120127")])
  expect readings.map(each => time.date(each.time).day) == [8, 8, 10]
}

test "a log needs a reading and a date, and has to be in order" {
  expect problem([]) == "reading"
  expect problem([rmc(), "GNGGA,,,,,,0,00"]) == "reading"
  expect problem([gga(0), rmc().replace(",A,", ",V,")]) == "date"
  expect problem([rmc(), gga(5), gga(5), lost(4)]) == "4: time goes backwards"
}

test "a value that's needed and can't be read is refused, with its line" {
  (body, name) = each(
    (gga(1).replace("090001", "9:00:01"), "time"),
    (gga(1).replace(",4,", ",,"), "quality"),
    (gga(1, 44), "quality"),
    (lost(1).replace(",0,", ",1,"), "latitude"),
    (gga(1).replace("02506", "18006"), "longitude"),
    (gga(1).replace(",E,", ",N,"), "longitude's hemisphere"),
    (gga(1, 5, altitude: ""), "altitude"),
    (gga(1).replace("18.000", "x"), "geoid separation"),
    (gga(1, satellites: "-1"), "satellite count"),
    (rmc(date: ""), "date"),
    (gsa("x"), "PDOP"),
    (gst("-1", "1"), "latitude error"),
    (gst("", "x"), "longitude error"),
  )
  expect problem([rmc(), gga(0), body]).starts_with("3: can't read the {name} in GN")
}

test "a value that isn't needed isn't read" {
  expect problem([rmc().replace("6024", "x"), gga(0).replace("0.8", "x"), gga(1, 6, "x", "x")])
    == "none"
}

test "values that are out of range together are refused" {
  expect problem([rmc(), gga(0, altitude: "99999.000")]).starts_with("2: the height is beyond")
  expect problem([gst("99999999", "99999999")]).starts_with("1: the accuracy is beyond")
}

test "a fixed reading is refused if a last digit is worth more than the tolerance" {
  (body, worth) = each(
    (gga(0, minutes: "24.000"), Tolerance { horizontal: 1852, vertical: 1 }),
    (gga(0).replace("06.0000000", "06.00000"), Tolerance { horizontal: 19, vertical: 1 }),
    (gga(0, altitude: "52.1"), Tolerance { horizontal: 1, vertical: 100 }),
  )
  finer = Tolerance {
    horizontal: max(worth.horizontal - 1, 1),
    vertical: max(worth.vertical - 1, 1),
  }

  expect problem([rmc(), body], worth) == "none"
  expect problem([rmc(), body], finer).starts_with("2: ")
  expect problem([rmc(), body], finer).contains("too coarse")
  expect problem([rmc(), body.replace(",4,", ",5,")], finer) == "none"
}

test "positions are measured from the first fix, as in a CSV log" {
  (far, farther) = (gga(0, 1).replace("6024", "0000"), gga(3).replace("6024", "6324"))
  readings = readings_of([rmc(), far, gga(1), gga(2, minutes: "24.0006000")])
  expect readings.map(each => each.position?.ground.north) == [none, 0, 1114]
  expect problem([rmc(), gga(1), farther]).starts_with("3: this is over 250 km")
}
