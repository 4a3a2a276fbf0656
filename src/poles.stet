// The pole's height, which an NMEA log doesn't have.
import ./geometry { Length, Point }
import ./receiver_log { Position, Reading, is_in_order }

// A row of the notes that gives the pole's height at this time.
pub data Row { line: Int, time: Moment, height: Length }

pub type Poles { start: Length, changes: List<Row> }
  claim every later, change in @changes {
    every earlier in 0..later { yields_to(@changes[earlier], change) }
  }

// The later row wins a tie.
spec fn yields_to(a: Row, b: Row) -> Bool {
  a.time < b.time or (a.time == b.time and a.line <= b.line)
}

// Whether this is the pole's height at `time`, whatever order the changes are in.
spec fn is_in_force(height: Length, time: Moment, start: Length, changes: [Row]) -> Bool {
  (height == start and every change in changes { time < change.time }) or any latest in changes {
    latest.height == height
      and latest.time <= time
      and every other in changes { time < other.time or yields_to(other, latest) }
  }
}

pub fn Poles.new(start: Length, changes: [Row]) -> Poles {
  claim result.start == start and is_permutation(result.changes, changes)

  Poles { start, changes: changes.sorted_by(change => (change.time, change.line)) }
}

pub fn Poles.at(self, time: Moment) -> Length {
  claim is_in_force(result, time, @start, @changes)

  made = @changes.partition_point(change => change.time <= time)
  if made == 0 { @start } else { @changes[made - 1].height }
}

// `antenna` has the readings as they were recorded, with no pole.
pub fn Poles.take_off(self, antenna: [Reading]) -> List<Reading> {
  claim result.size == antenna.size
  claim every at, reading in result { is_lowered(reading, antenna[at], @at(reading.time)) }
  claim if is_in_order(antenna) { is_in_order(result) }

  antenna.map(reading => {
    pole = @at(reading.time)
    Reading { ..reading, position: reading.position.map(top => lower(top, pole)) }
  })
}

fn lower(antenna: Position, pole: Length) -> Position {
  Position { ground: Point { ..antenna.ground, height: antenna.ground.height - pole }, pole }
}

// Whether `reading` differs from `antenna` only in having this pole taken off.
spec fn is_lowered(reading: Reading, antenna: Reading, pole: Length) -> Bool {
  identical(Reading { ..reading, position: antenna.position }, antenna)
    and if antenna.position is some(top) {
      reading.position is some(tip)
        and tip.pole == pole
        and tip.ground.east == top.ground.east
        and tip.ground.north == top.ground.north
        and tip.ground.height + pole == top.ground.height
    } else {
      reading.position is none
    }
}
