// What a log holds, and the limits and conversions that its two readers share: csv_log.stet and
// nmea.stet.
import ./frame { Degrees, Frame }
import ./geometry { Coordinate, Length, Point }
import ./sheet

pub type Status = fixed | float | dgps | single | lost | reset

// Each is none if the log doesn't report it.
pub data Signal { satellites: F64? = none, pdop: F64? = none, accuracy: Length? = none }

// `ground` is the tip of the pole, so it doesn't move when the antenna is raised.
pub data Position { ground: Point, pole: Length }

pub data Reading { time: Moment, status: Status, position: Position?, signal: Signal = Signal {} }

pub type ReceiverLog { pub readonly frame: Frame, pub readonly readings: List<Reading> }
  claim is_in_order(@readings)

pub spec fn is_in_order(readings: [Reading]) -> Bool {
  every later in 0..readings.size {
    every earlier in 0..later { readings[earlier].time <= readings[later].time }
  }
}

pub fn ReceiverLog.new(log_frame: Frame, take readings: List<Reading>) -> ReceiverLog {
  proved require is_in_order(readings)

  ReceiverLog { frame: log_frame, readings }
}

pub fn Status.has_position(self) -> Bool { not (self is :lost | :reset) }

pub const max_metres = 100_000_000.0
pub const max_height = 100_000.0
pub const max_satellites = 1000.0

// Returns metres east and north of the origin, or none if the reading counts as having no position.
pub fn project(place: Degrees, origin: Degrees, status: Status, line: Int) -> (F64, F64)? {
  if frame.project(place, origin) is some(offset) { return offset }

  // A receiver that's starting up may report 0, 0, which says no more than `lost` does.
  if status is not :fixed { return none }
  fail sheet.Invalid {
    line,
    message: "this is over {frame.reach_km} km from the first fix: split the log by site",
  }
}

pub fn millimetres(metres: F64) -> Coordinate {
  (metres * 1000.0).round().to_int(-geometry.max_coordinate, geometry.max_coordinate)
    else panic("the range was checked when the cell was read")
}
