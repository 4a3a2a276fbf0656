// The pole's height, which an NMEA log doesn't have.
import ./geometry { Length, Point }
import ./receiver_log { Position, Reading, is_in_order }

// `antenna` has the readings as they were recorded, with no pole.
pub fn take_off(antenna: [Reading], pole: Length) -> List<Reading> {
  claim result.size == antenna.size
  claim every at, reading in result { is_lowered(reading, antenna[at], pole) }
  claim if is_in_order(antenna) { is_in_order(result) }

  antenna.map(reading => Reading {
    ..reading,
    position: reading.position.map(at => lower(at, pole)),
  })
}

fn lower(antenna: Position, pole: Length) -> Position {
  Position { ground: Point { ..antenna.ground, height: antenna.ground.height - pole }, pole }
}

// Whether `reading` differs from `antenna` only in having this pole taken off.
spec fn is_lowered(reading: Reading, antenna: Reading, pole: Length) -> Bool {
  identical(Reading { ..reading, position: antenna.position }, antenna)
    and if antenna.position is some(top) {
      reading.position is some(tip)
        and tip.pole == pole
        and tip.ground.east == top.ground.east
        and tip.ground.north == top.ground.north
        and tip.ground.height + pole == top.ground.height
    } else {
      reading.position is none
    }
}
