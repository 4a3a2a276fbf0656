// Reads a log that's in CSV.
import csv
import ./frame { Degrees, Frame }
import ./geometry { Length, Point, Tolerance }
import ./precision { Digits }
import ./receiver_log { Position, Reading, ReceiverLog, Signal, Status, millimetres, project }
import ./receiver_log { max_height, max_metres, max_satellites }
import ./sheet

pub fn parse(text: Str, tolerance: Tolerance) -> ReceiverLog {
  log_frame = choose_frame(text)
  var readings = List<Reading>(), pole: Length? = none, digits = Digits()
  var row = sheet.open(text, log_frame.columns() + ["pole"])
  while sheet.next(edit row) {
    time = sheet.moment(row) else fail sheet.invalid(row, "time is blank")

    // A stretch of log that was pasted in twice would otherwise pass for independent fixes.
    if readings.last() is some(previous) and time < previous.time {
      fail sheet.invalid(row, "time goes backwards")
    }

    if sheet.number(row, "pole", 0.0, max_height) is some(metres) { pole = millimetres(metres) }
    status = read_status(row)
    position: Position? = read_position(row, status, log_frame, pole)
    readings.push(Reading { time, status, position, signal: read_signal(row) })
    if status is :fixed { digits.add(row, log_frame, tolerance) }
  }

  digits.check()
  ReceiverLog(log_frame, readings)
}

// A geographic log's origin is its first fixed position, since one from before that can be
// anywhere.
fn choose_frame(text: Str) -> Frame {
  var row = sheet.open(text, ["time", "status"])
  if row.names.has("east") or not row.names.has("lat") { return :grid }

  row = sheet.open(text, ["lat", "lon"])
  var latest = Degrees { latitude: 0.0, longitude: 0.0 }
  while sheet.next(edit row) {
    status = read_status(row)
    if status.has_position() { latest = read_degrees(row) }
    if status is :fixed { break }
  }

  :geographic(latest)
}

fn read_status(row: csv.Reader) -> Status {
  word = (sheet.cell(row, "status") else "").lower_ascii()
  Status.from_name(word) else fail sheet.invalid(
    row,
    "status must be one of {Status.all.map(each => each.name).join(", ")}, but is \"{word}\"",
  )
}

fn read_position(
  row: csv.Reader,
  status: Status,
  log_frame: Frame,
  known_pole: Length?,
) -> Position? {
  if not status.has_position() { return none }

  pole = known_pole else fail sheet.invalid(row, "no pole height has been given yet")
  height = millimetres(required_number(row, "height", max_height)) - pole
  (east, north) = match log_frame {
    :grid => (required_number(row, "east", max_metres), required_number(row, "north", max_metres))
    :geographic(origin) => try project(read_degrees(row), origin, status, row.line)
  }

  Position { ground: Point { east: millimetres(east), north: millimetres(north), height }, pole }
}

fn read_degrees(row: csv.Reader) -> Degrees {
  Degrees {
    latitude: required_number(row, "lat", 90.0),
    longitude: required_number(row, "lon", 180.0),
  }
}

fn read_signal(row: csv.Reader) -> Signal {
  Signal {
    satellites: sheet.number(row, "sats", 0.0, max_satellites),
    pdop: sheet.number(row, "pdop", 0.0, max_metres),
    accuracy: sheet.number(row, "accuracy", 0.0, max_metres).map(metres => millimetres(metres)),
  }
}

fn required_number(row: csv.Reader, column: Str, limit: F64) -> F64 {
  sheet.number(row, column, -limit, limit) else fail sheet.invalid(row, "{column} is blank")
}
