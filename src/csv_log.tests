const header = "time,status,east,north,height,pole\n"

// Whole metres are fine enough for this, and so are degrees to five decimals.
const loose = Tolerance { horizontal: 2000, vertical: 2000 }

fn problem(text: Str, tolerance: Tolerance = loose) -> Text {
  _ = parse(text, tolerance) catch e { return "{e.line}: {e.message}" }
  "none"
}

test "a pole height is taken off the antenna's, and holds until the next is given" {
  readings = parse(
    header + """
      2027-01-09T10:00:00Z,fixed,10.0004,-20.5,102,2
      2027-01-09T10:00:01Z,float,10,-20.5,102,
      2027-01-09T10:00:01Z,reset,,,,2.5
      2027-01-09T10:00:02Z,lost,0,0,0,
      2027-01-09T11:00:03+01:00,fixed,10,-20.5,102.5,
      """,
    loose,
  ).readings
  ground = Point { east: 10_000, north: -20_500, height: 100_000 }
  expect readings.map(each => each.position?.ground) == [ground, ground, none, none, ground]
  expect readings.map(each => each.position?.pole) == [2000, 2000, none, none, 2500]
  expect readings[4].time - readings[0].time == 3s
}

test "columns are found by name, however a spreadsheet saved them" {
  readings = parse(
    "\u{feff}Pole, Time,PDOP,sats,accuracy,status,east,north,height,battery\r\n,,,,,,,,,\r\n"
      + "2, 2027-01-09 10:00:00Z,1.5,,0.014,FIXED,1,2,3,80%\r\n",
    loose,
  ).readings
  expect readings.map(each => each.signal) == [Signal { pdop: 1.5, accuracy: 14 }]
}

test "a damaged log is refused, with its line" {
  start = header + "2027-01-09T10:00:00Z,"
  expect problem("") == "1: the header has no column named time"
  expect problem("time,status,east,north,height\n") == "1: the header has no column named pole"
  expect problem(start + "fixed,1,2,3,") == "2: no pole height has been given yet"
  expect problem(start + "fixed,1,,3,2") == "2: north is blank"
  expect problem(start + "fixed,1,2").starts_with("2: ")
  expect problem(start + "4,1,2,3,2").starts_with("2: status must be one of fixed, float,")
  expect problem(start + "fixed,1,2,3,-2").starts_with("2: pole must be a number from 0 to")
  expect problem(start + "fixed,{each("nan", "inf", "1e9", "1m")},2,3,2")
    .starts_with("2: east must")
  expect problem(header + ",reset,,,,") == "2: time is blank"
  expect problem(header + "2027-01-09T10:00:00,reset,,,,").starts_with("2: time must be like")
  expect problem(start + "lost,,,,\n2027-01-09T09:59:59Z,lost,,,,") == "3: time goes backwards"
}

test "degrees are measured from the first fix, whatever came before it" {
  text = """
    time,status,lat,lon,height,pole
    2027-01-09T10:00:00Z,single,0,0,0,2
    2027-01-09T10:00:01Z,fixed,60,25,102,
    2027-01-09T10:00:02Z,fixed,60.00001,24.99999,102,
    """

  // At this latitude, a degree is 111,412 m northward and 55,800 m eastward.
  expect parse(text, loose).readings.map(each => each.position?.ground) == [
    none,
    Point { east: 0, north: 0, height: 100_000 },
    Point { east: -558, north: 1114, height: 100_000 },
  ]
  expect problem(text + "\n2027-01-09T11:00:00Z,fixed,63,25,1,")
    .starts_with("5: this is over 250 km")
  expect problem(text + "\n2027-01-09T11:00:00Z,fixed,91,25,1,").starts_with("5: lat must be")
}

// Each row has a status, two coordinates and a height.
fn rounding(columns: Str, rows: [Str], horizontal: Length, vertical: Length) -> Text {
  text = rows.map(row => "2027-01-09T10:00:00Z,{row},2\n").join("")
  problem("time,status,{columns},height,pole\n{text}", Tolerance { horizontal, vertical })
}

test "a last digit may be worth just the tolerance, in either coordinate of any fixed reading" {
  (columns, place, worth) = each(
    ("east,north", "60.01,25", 10),
    ("east,north", "60,25.0", 100),
    ("lat,lon", "60,25.000", 111_120),
  )
  rows = ["float,60.000000,25.000000,5.000", "fixed,60,25,5", "fixed,{place},5", "fixed,60,25,5.1"]
  given = rows.map(row => row[..])
  expect rounding(columns, given, worth, 100) == "none"
  expect rounding(columns, given, worth - 1, 100).starts_with("3: the position is too coarse")
  expect rounding(columns, given, worth, 99).starts_with("3: the height is too coarse")
}

test "a log without fixed readings is never too coarse" {
  expect rounding(each("east,north", "lat,lon"), ["float,60,25,5", "lost,,,"], 1, 1) == "none"
}
