// A spell is a run of readings in which the position, the fix and the pole stay the same.
// cutting.stet finds them, and this module says what one is.
import ./criteria { Criteria }
import ./fixes
import ./geometry { Length, Point }
import ./receiver_log { Reading }
import ./stretches { Stretch }

// What's wrong with a spell's own readings, so that it can't be a measurement.
pub type Defect = not_fixed | too_short | weak_signal

// A spell in an ignored slip is set aside from its visit if a fix was carried to it.
pub type Slipped = within_visit | aside

// A walk is a series of very short spells. If a spell is :not_fixed, `fix` is the one before it.
pub data Spell {
  first: Size,  // This and `last` are indexes of the log's readings.
  last: Size,
  start: Moment,
  end: Moment,
  readings: Size,  // This leaves out any flickers.
  fix: Int,
  point: Point,
  first_point: Point,  // This and `last_point` are where those two readings lay.
  last_point: Point,
  pole: Length,
  defect: Defect?,
  is_scattered: Bool,  // Fewer than a quarter of its strong readings agree with `point`.

  // ignoring.stet explains these three.
  is_ignored: Bool,
  stands_for_a_stay: Bool = false,  // It's a piece of one that a stretch or a slip divided.
  slip: Slipped? = none,
}

pub fn Spell.duration(self) -> Duration { @end - @start }
pub fn Spell.is_usable(self) -> Bool { @defect is none and not @is_ignored }
pub fn Spell.is_fixed(self) -> Bool { @defect != :not_fixed }

pub fn Spell.is_stay(self, criteria: Criteria) -> Bool {
  @duration() >= criteria.min_stay or @stands_for_a_stay
}

pub fn Spell.is_aside(self) -> Bool { @slip == :aside }

pub fn Spell.is_fixed_stay(self, criteria: Criteria) -> Bool { @is_fixed() and @is_stay(criteria) }

// An anchor is a fixed stay that isn't part of an ignored slip. Visits and carryings go from one
// anchor to the next.
pub fn Spell.is_anchor(self, criteria: Criteria) -> Bool {
  @is_fixed_stay(criteria) and @slip is none
}

// Whether it's an anchor that isn't ignored, and lasts `min_stay` by itself.
pub fn Spell.is_kept_stay(self, criteria: Criteria) -> Bool {
  @is_anchor(criteria) and not @is_ignored and @duration() >= criteria.min_stay
}

// This is `is_usable` as the claims say it, so that one mistake can't change both.
pub spec fn can_be_measured(spell: Spell) -> Bool { spell.defect is none and not spell.is_ignored }

// Whether the spell is a true account of its stretch of the log.
pub spec fn is_logged(spell: Spell, readings: [Reading], min_stay: Duration) -> Bool {
  spell.first <= spell.last < readings.size
    and spell.start == readings[spell.first].time
    and spell.end == readings[spell.last].time
    and readings[spell.first].position?.ground == spell.first_point
    and readings[spell.last].position?.ground == spell.last_point
    and (readings[spell.first].status is :fixed) == spell.is_fixed()
    and (readings[spell.last].status is :fixed) == spell.is_fixed()
    and every at in spell.first..=spell.last {
      spell.is_fixed() or readings[at].position is none or readings[at].status is not :fixed
    }
    and (not spell.is_usable() or spell.end - spell.start >= min_stay)
    and is_observed(spell, readings)
}

// Whether each of the spell's coordinates is that of one of its readings, which is fixed if it is.
spec fn is_observed(spell: Spell, readings: [Reading]) -> Bool {
  any at in spell.first..=spell.last { ground_at(at, spell, readings)?.east == spell.point.east }
    and any at in spell.first..=spell.last {
      ground_at(at, spell, readings)?.north == spell.point.north
    }
    and any at in spell.first..=spell.last {
      ground_at(at, spell, readings)?.height == spell.point.height
    }
}

spec fn ground_at(at: Int, spell: Spell, readings: [Reading]) -> Point? {
  reading = try readings.get(at)
  if (reading.status is :fixed) == spell.is_fixed() { reading.position?.ground } else { none }
}

// Whether none of the positions from the spell's first reading to its last is in a stretch.
pub spec fn is_clear_of(spell: Spell, ignored: [Stretch], readings: [Reading]) -> Bool {
  every at, reading in readings {
    if spell.first <= at <= spell.last and reading.position is not none {
      not stretches.is_in_any(reading, ignored)
    }
  }
}

// Whether each spell comes after those before it, and shares no reading with them.
pub spec fn are_in_order(spells: [Spell]) -> Bool {
  every later, spell in spells {
    spell.first <= spell.last
      and spell.start <= spell.end
      and every earlier in 0..later { precedes(spells[earlier], spell) }
  }
}

pub spec fn precedes(a: Spell, b: Spell) -> Bool {
  a.last < b.first and a.end <= b.start and a.fix <= b.fix
}

// Whether a fixed spell's number differs from a later one's only if a fresh start lies between
// them.
pub spec fn change_only_at_fresh_starts(
  spells: [Spell],
  readings: [Reading],
  min_loss: Duration,
) -> Bool {
  every a in spells {
    every b in spells {
      if a.is_fixed() and a.last < b.first and a.fix != b.fix {
        fixes.is_broken(readings, a.last, b.first, min_loss)
      }
    }
  }
}

pub spec fn span_no_fresh_start(spells: [Spell], readings: [Reading], min_loss: Duration) -> Bool {
  every a in spells {
    every b in spells {
      if a.is_fixed() and b.is_fixed() and a.fix == b.fix {
        not fixes.is_broken(readings, a.first, b.last, min_loss)
      }
    }
  }
}

// Whether no stretch has left its mark on any of the spells.
pub spec fn are_untouched(spells: [Spell]) -> Bool {
  every spell in spells {
    not spell.is_ignored and not spell.stands_for_a_stay and spell.slip is none
  }
}
