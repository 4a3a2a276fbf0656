// Reads the receiver's log.
import csv
import ./geometry { Coordinate, Length, Point }
import ./sheet

pub type Status = fixed | float | dgps | single | lost | reset

// Each is none if the log doesn't report it.
pub data Signal { satellites: F64? = none, pdop: F64? = none, accuracy: Length? = none }

// `ground` is the tip of the pole, so it doesn't move when the antenna is raised.
pub data Position { ground: Point, pole: Length }

pub data Reading { time: Moment, status: Status, position: Position?, signal: Signal = Signal {} }

const max_metres = 100_000_000.0
const max_height = 100_000.0

pub fn parse(text: Str) -> List<Reading> {
  var readings = List<Reading>(), pole: Length? = none
  sheet.each_row(text, ["time", "status", "east", "north", "height", "pole"], row => {
    time = sheet.moment(row) else fail sheet.invalid(row, "time is blank")

    // A stretch of log that was pasted in twice would otherwise pass for independent fixes.
    if readings.last() is some(previous) and time < previous.time {
      fail sheet.invalid(row, "time goes backwards")
    }

    if sheet.number(row, "pole", 0.0, max_height) is some(metres) { pole = millimetres(metres) }
    status = read_status(row)
    position: Position? = if status is :lost | :reset { none } else { read_position(row, pole) }
    readings.push(Reading { time, status, position, signal: read_signal(row) })
  })

  readings
}

fn read_status(row: csv.Reader) -> Status {
  word = (sheet.cell(row, "status") else "").lower_ascii()
  Status.from_name(word) else fail sheet.invalid(
    row,
    "status must be one of {Status.all.map(each => each.name).join(", ")}, but is \"{word}\"",
  )
}

fn read_position(row: csv.Reader, known_pole: Length?) -> Position {
  pole = known_pole else fail sheet.invalid(row, "no pole height has been given yet")
  ground = Point {
    east: millimetres(required_number(row, "east", max_metres)),
    north: millimetres(required_number(row, "north", max_metres)),
    height: millimetres(required_number(row, "height", max_height)) - pole,
  }

  Position { ground, pole }
}

fn read_signal(row: csv.Reader) -> Signal {
  Signal {
    satellites: sheet.number(row, "sats", 0.0, 1000.0),
    pdop: sheet.number(row, "pdop", 0.0, max_metres),
    accuracy: sheet.number(row, "accuracy", 0.0, max_metres).map(metres => millimetres(metres)),
  }
}

fn required_number(row: csv.Reader, column: Str, limit: F64) -> F64 {
  sheet.number(row, column, -limit, limit) else fail sheet.invalid(row, "{column} is blank")
}

fn millimetres(metres: F64) -> Coordinate {
  (metres * 1000.0).round().to_int(-geometry.max_coordinate, geometry.max_coordinate)
    else panic("the range was checked when the cell was read")
}
