// Finds when the pole was away on a trip, in the middle of a visit.
//
// A visit goes on over a short absence, so that a fresh fix can be fetched from an opening. But a
// note that's made out there is about some other place.
import ./geometry { Length, Point, are_near, is_near }
import ./receiver_log { Reading, is_in_order }
import ./visits { Visit }

// How far a position without a fix may wander while the pole stands still.
pub const max_wander = 10_000

type Whereabouts = here | away

// Whether the log shows that the pole was away from the visit at `time`. Where the latest reading
// doesn't say, it's enough that the last one that did, or the next, shows a trip.
pub fn is_away(visit: Visit, time: Moment, readings: [Reading], radius: Length) -> Bool {
  claim every latest in 0..readings.size {
    if is_in_order(readings) and is_latest(latest, time, readings) {
      result == (not is_standing_fixed(visit, time) and is_on_trip(visit, latest, readings, radius))
    }
  }

  claim if is_standing_fixed(visit, time) { not result }

  // A spell on the edge of the radius can have readings just beyond it.
  if visit.spells.any(spell => spell.is_fixed() and spell.start <= time <= spell.end) {
    return false
  }

  after = readings.partition_point(reading => reading.time <= time)
  current = readings[..after].last() else return false
  if whereabouts(current, visit.centre, radius) is some(shown) { return shown is :away }

  for at in reverse visit.first()..after {
    shown = whereabouts(readings[at], visit.centre, radius) else continue
    if shown is :away { return true }
    break
  }

  for at in after..visit.last() + 1 {
    if whereabouts(readings[at], visit.centre, radius) is some(shown) { return shown is :away }
  }

  false
}

pub fn shows_trip(reading: Reading, from: Point, radius: Length) -> Bool {
  whereabouts(reading, from, radius) == :away
}

// Returns none if the reading has no position, or one that may only be wandering.
fn whereabouts(reading: Reading, centre: Point, radius: Length) -> Whereabouts? {
  ground = (try reading.position).ground
  if is_near(centre, ground, radius) { return :here }
  if reading.status is :fixed { return :away }
  if reading.status is :float and not is_near(centre, ground, max_wander) { return :away }
  none
}

// Whether this is the last reading that was made at or before `time`.
pub spec fn is_latest(at: Int, time: Moment, readings: [Reading]) -> Bool {
  0 <= at < readings.size
    and readings[at].time <= time
    and (at + 1 == readings.size or time < readings[at + 1].time)
}

spec fn is_standing_fixed(visit: Visit, time: Moment) -> Bool {
  any spell in visit.spells { spell.is_fixed() and spell.start <= time <= spell.end }
}

// Whether the latest reading or one of the visit's shows a trip, with no position inside the radius
// from the one to the other.
spec fn is_on_trip(visit: Visit, latest: Int, readings: [Reading], radius: Int) -> Bool {
  any far, reading in readings {
    min(visit.first(), latest) <= far <= max(visit.last(), latest)
      and reading.position is some(position)
      and (reading.status is :fixed
        or (reading.status is :float and not are_near(visit.centre, position.ground, 10_000)))
      and every at, between in readings {
        if min(far, latest) <= at <= max(far, latest) and between.position is some(place) {
          not are_near(visit.centre, place.ground, radius)
        }
      }
  }
}
