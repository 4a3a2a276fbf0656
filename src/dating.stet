// Gives a date to a reading that has only a time of day.

pub type TimeOfDay = Duration where 0s <= it < 24h

// What an RMC says: the midnight that began its date, and the time since.
pub data Stamp { midnight: Moment, time: TimeOfDay }

// `before` and `after` are the stamps on either side of the reading in the log. Returns none if
// there's neither.
pub fn date(time: TimeOfDay, before: Stamp?, after: Stamp?) -> Moment? {
  claim (result is none) == (before is none and after is none)
  claim if result is some(moment) and before is some(earlier) {
    is_dated_by(earlier, time, moment)
      or (after is some(later) and apart(time, later.time) < apart(time, earlier.time))
  }

  claim if result is some(moment) and after is some(later) {
    is_dated_by(later, time, moment)
      or (before is some(earlier) and apart(time, earlier.time) <= apart(time, later.time))
  }

  stamp = if before is some(earlier) and after is some(later) {
    if offset(time, later).abs() < offset(time, earlier).abs() { later } else { earlier }
  } else {
    try (before else after)
  }

  stamp.midnight + (stamp.time + offset(time, stamp))
}

// How long after the stamp the reading came, by the shorter way round the clock.
fn offset(time: TimeOfDay, stamp: Stamp) -> Duration {
  later_by = time - stamp.time
  if later_by > 12h { later_by - 24h } else if later_by < -12h { later_by + 24h } else { later_by }
}

spec fn apart(a: TimeOfDay, b: TimeOfDay) -> Duration { min((a - b).abs(), 24h - (a - b).abs()) }

// Whether `moment` has this time of day, and is within 12 hours of the stamp.
spec fn is_dated_by(stamp: Stamp, time: TimeOfDay, moment: Moment) -> Bool {
  any days in -1..=1 {
    moment == stamp.midnight + (24h * days + time) and (24h * days + time - stamp.time).abs() <= 12h
  }
}
