// Finds the visit that each note was made at.
import ./criteria { Criteria }
import ./geometry
import ./notes { Note }
import ./receiver_log { Reading, is_in_order }
import ./spells { Spell }
import ./trips { is_away, is_latest, max_wander }
import ./visits { Visit, is_innermost }

// For each note, the index of its visit.
pub fn match_all(
  notes: [Note],
  visits: [Visit],
  readings: [Reading],
  criteria: Criteria,
) -> List<Int?> {
  claim result.size == notes.size
  claim every index, note in notes { result[index] == visit_of(note, visits, readings, criteria) }
  claim every index, note in notes {
    every at in 0..visits.size {
      if is_in_order(readings) and waits_for(note, at, visits, readings, criteria) {
        result[index] == at
      }
    }
  }

  notes.map(note => visit_of(note, visits, readings, criteria))
}

// Returns the index of the visit that was under way. If that gives the note no fix, and it was made
// while waiting for one, it's the visit in which the wait ended. The nearest visit won't do, since
// that could give a marker the coordinates of some other stop.
pub fn visit_of(note: Note, visits: [Visit], readings: [Reading], criteria: Criteria) -> Int? {
  claim if result is some(at) {
    0 <= at < visits.size
      and note.time is some(time)
      and (is_under_way(visits[at], time, readings, criteria) or any from in 0..readings.size {
        any to in 0..readings.size {
          is_wait(time, readings, from, to, criteria.max_gap)
            and is_under_way(visits[at], readings[to].time, readings, criteria)
        }
      })
  }

  // A note that's made at a fixed reading never goes to a stop that's somewhere else.
  claim every latest, reading in readings {
    if result is some(at)
        and note.time is some(time)
        and is_in_order(readings)
        and is_latest(latest, time, readings)
        and reading.status is :fixed
        and reading.position is some(position) {
      any spell in visits[at].spells {
        geometry.are_near(spell.point, position.ground, criteria.radius)
          or (spell.is_fixed() and spell.start <= time <= spell.end)
      }
    }
  }

  // A note that falls at a stop with a fix stays there.
  claim every at in 0..visits.size {
    if note.time is some(time)
        and falls_at(visits, at, time, readings, criteria)
        and visits[at].has_fix(criteria) {
      result == at
    }
  }

  // So one that's made while a fix stands goes to that fix's visit, whatever lies around it.
  claim every at, visit in visits {
    every spell in visit.spells {
      if is_during(note, spell)
          and spell.is_fixed_stay(criteria)
          and is_innermost(spell, at, visits) {
        result == at
      }
    }
  }

  // A note that was made while waiting isn't left without a fix, if the wait ended at one.
  claim every from in 0..readings.size {
    every to in 0..readings.size {
      every at in 0..visits.size {
        if note.time is some(time)
            and is_in_order(readings)
            and is_wait(time, readings, from, to, criteria.max_gap)
            and falls_at(visits, at, readings[to].time, readings, criteria)
            and visits[at].has_fix(criteria) {
          result is some(found) and visits[found].has_fix(criteria)
        }
      }
    }
  }

  // Nor is it given to any stop but that one.
  claim every at in 0..visits.size {
    if is_in_order(readings) and waits_for(note, at, visits, readings, criteria) { result == at }
  }

  time = try note.time
  under_way = visit_at(time, visits, readings, criteria)
  if under_way is some(at) and visits[at].has_fix(criteria) { return under_way }

  ended = end_of_wait(time, readings, criteria.max_gap) else return under_way
  visit_at(ended, visits, readings, criteria) else under_way
}

// If one visit lies inside another, it's the inner one.
fn visit_at(time: Moment, visits: [Visit], readings: [Reading], criteria: Criteria) -> Int? {
  at = try visits.find_last_where(visit => visit.start() <= time <= visit.end())
  if is_away(visits[at], time, readings, criteria.radius) { none } else { at }
}

// If the position was only wandering at `time`, returns when it settled nearby. The log can't tell
// that from a short trip, so the limits decide.
fn end_of_wait(time: Moment, readings: [Reading], max_gap: Duration) -> Moment? {
  after = readings.partition_point(reading => reading.time <= time)
  latest = try readings[..after].last()
  if not (latest.status is :single | :dgps) { return none }

  for next in readings[after..] {
    if next.time - latest.time > max_gap { break }
    if next.status is :float | :fixed {
      (from, to) = (try latest.position, try next.position)
      return if geometry.is_near(from.ground, to.ground, max_wander) { next.time } else { none }
    }
  }

  none
}

// Whether the note falls at no stop with a fix, and was made in a wait that ended in visit `at`.
pub spec fn waits_for(
  note: Note,
  at: Int,
  visits: [Visit],
  readings: [Reading],
  criteria: Criteria,
) -> Bool {
  note.time is some(time)
    and every other in 0..visits.size {
      not (falls_at(visits, other, time, readings, criteria) and visits[other].has_fix(criteria))
    }
    and any from in 0..readings.size {
      any to in 0..readings.size {
        is_wait(time, readings, from, to, criteria.max_gap)
          and falls_at(visits, at, readings[to].time, readings, criteria)
      }
    }
}

// Whether the note was made after the spell's first reading, and before its last.
pub spec fn is_during(note: Note, spell: Spell) -> Bool {
  note.time is some(time) and spell.start < time < spell.end
}

// Whether `from` is the latest reading at `time`, and has only a rough position, and `to` is the
// next better one, within `max_gap` and 10 m of it.
spec fn is_wait(time: Moment, readings: [Reading], from: Int, to: Int, max_gap: Duration) -> Bool {
  0 <= from < to < readings.size
    and readings[from].time <= time < readings[from + 1].time
    and (readings[from].status is :single | :dgps)
    and (readings[to].status is :float | :fixed)
    and every between in from..to { not (readings[between].status is :float | :fixed) }
    and readings[to].time - readings[from].time <= max_gap
    and readings[from].position is some(a)
    and readings[to].position is some(b)
    and geometry.is_in_circle(
      a.ground.east - b.ground.east,
      a.ground.north - b.ground.north,
      10_000,
    )
}

spec fn spans(visit: Visit, time: Moment) -> Bool { visit.start() <= time <= visit.end() }

spec fn is_under_way(visit: Visit, time: Moment, readings: [Reading], criteria: Criteria) -> Bool {
  spans(visit, time) and not is_away(visit, time, readings, criteria.radius)
}

// Whether visit `at` is under way, and no other lies inside it then.
spec fn falls_at(
  visits: [Visit],
  at: Int,
  time: Moment,
  readings: [Reading],
  criteria: Criteria,
) -> Bool {
  0 <= at < visits.size
    and is_under_way(visits[at], time, readings, criteria)
    and every later in at + 1..visits.size { not spans(visits[later], time) }
}
