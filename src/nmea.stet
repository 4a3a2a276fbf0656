// Makes a log of the sound sentences in an NMEA recording.
import ./dating { Stamp, TimeOfDay }
import ./fields { Fields, Number, to_float }
import ./frame { Degrees }
import ./geometry { Length, Point, Tolerance }
import ./precision
import ./receiver_log { Position, Reading, ReceiverLog, Signal, Status, millimetres }
import ./receiver_log { max_height, max_metres, max_satellites }
import ./resets
import ./sentences { Sentence }
import ./sheet

// A refusal of the whole recording, which no one line is to blame for.
pub table Missing | message: Text {
  reading         | "no GGA sentence has a time, so there's no reading"
  date            | "no RMC sentence has status A, so there's no date"
}

// `height` is in metres above the ellipsoid.
data Antenna { place: Degrees, height: F64 }

type Quality = Status where it is not :reset

// A reading that has yet to be dated and projected.
data Gga {
  line: Int,
  time: TimeOfDay,
  stamps_before: Size,
  status: Quality,
  antenna: Antenna?,
  signal: Signal,
}

// The recording doesn't know the pole's height, so every reading has a pole of 0.
pub fn parse(sound: [Sentence], tolerance: Tolerance) -> ReceiverLog {
  claim if succeeds { resets.has_none(result.readings) }

  (all, stamps) = gather(sound, tolerance)
  if all.is_empty() { fail Missing.reading }

  origin = choose_origin(all)
  var readings = List<Reading>()
  for gga in all {
    (before, after) = (stamps[..gga.stamps_before].last(), stamps[gga.stamps_before..].first())
    time = dating.date(gga.time, before, after) else fail Missing.date
    if readings.last() is some(previous) and time < previous.time {
      fail sheet.Invalid { line: gga.line, message: "time goes backwards" }
    }

    position: Position? = gga.position(origin)
    readings.push(Reading { time, status: gga.status, position, signal: gga.signal })
  }

  ReceiverLog(:geographic(origin), readings)
}

fn gather(sound: [Sentence], tolerance: Tolerance) -> (List<Gga>, List<Stamp>) {
  var all = List<Gga>(), stamps = List<Stamp>(), signal = Signal {}
  for sentence in sound {
    match kind(sentence) {
      "GGA" => {
        gga = Fields(sentence)
        if gga.text(1).is_empty() { continue }

        signal.satellites = read_float(gga, 7, "satellite count", max_satellites)
        (time, status) = (gga.time_of_day(1), read_status(gga))
        antenna: Antenna? = read_antenna(gga, status, tolerance)
        all.push(Gga { line: gga.line, time, stamps_before: stamps.size, status, antenna, signal })
      }
      "RMC" => if read_stamp(Fields(sentence)) is some(stamp) { stamps.push(stamp) }
      "GSA" => signal.pdop = read_float(Fields(sentence), 15, "PDOP", max_metres)
      "GST" => signal.accuracy = read_accuracy(Fields(sentence))
      else => {}
    }

    // A GSA or a GST speaks for the reading before it, and for those after it until another comes.
    if edit all.last() is some(latest) { latest.signal = signal }
  }

  (all, stamps)
}

// What follows the talker's two letters. An address that begins with P is a maker's own, and has no
// talker: Garmin's PGRMC isn't an RMC.
fn kind(sentence: Sentence) -> [u8] {
  (address, _) = sentence.body.cut(',')
  if address.size == 5 and address[0] != 'P' { address[2..] } else { [] }
}

fn read_status(gga: Fields) -> Quality {
  match gga.text(6) {
    ['4'] => :fixed
    ['5'] => :float
    ['2' | '9'] => :dgps
    ['1' | '3'] => :single
    ['0'..='9'] => :lost
    else => fail gga.unreadable(6, "quality")
  }
}

fn read_antenna(gga: Fields, status: Status, tolerance: Tolerance) -> Antenna? {
  if not status.has_position() { return none }

  (latitude, longitude) = (gga.angle(2, "latitude", 90, "NS"), gga.angle(4, "longitude", 180, "EW"))
  altitude =
    gga.number(9, "altitude", -max_height, max_height) else fail gga.unreadable(9, "altitude")
  separation = gga.number(11, "geoid separation", -max_height, max_height)?.units else 0
  height = to_float(altitude.units + separation)
  if height.abs() > max_height { fail gga.invalid("the height is beyond {max_height} m") }

  if status is :fixed {
    precision.check_gga(
      gga.line, latitude.minutes.places, longitude.minutes.places, altitude.places, tolerance,
    )
  }

  Antenna { place: Degrees { latitude: latitude.degrees, longitude: longitude.degrees }, height }
}

fn read_stamp(rmc: Fields) -> Stamp? {
  if rmc.text(2) != "A" { return none }
  Stamp { time: rmc.time_of_day(1), midnight: rmc.date(9).start_of_day() }
}

fn read_accuracy(gst: Fields) -> Length? {
  north = gst.number(6, "latitude error", 0.0, max_metres)
  east = gst.number(7, "longitude error", 0.0, max_metres)
  metres = F64((try north).units).hypot(F64((try east).units)) / F64(fields.one)
  if metres > max_metres { fail gst.invalid("the accuracy is beyond {max_metres} m") }
  millimetres(metres)
}

fn read_float(sentence: Fields, at: Size, name: Str, limit: F64) -> F64? {
  sentence.number(at, name, 0.0, limit).map(number => to_float(number.units))
}

// As in a CSV log, this is the first fixed position, or the last position if none is fixed.
fn choose_origin(all: [Gga]) -> Degrees {
  chosen =
    all.first_where(gga => gga.status is :fixed) else all.last_where(gga => gga.antenna is not none)
  chosen?.antenna?.place else Degrees { latitude: 0.0, longitude: 0.0 }
}

fn Gga.position(self, origin: Degrees) -> Position? {
  antenna = try @antenna
  (east, north) = try receiver_log.project(antenna.place, origin, @status, @line)
  ground = Point {
    east: millimetres(east),
    north: millimetres(north),
    height: millimetres(antenna.height),
  }

  Position { ground, pole: 0 }
}
