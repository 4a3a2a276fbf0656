// Follows the pole from spell to spell, to see whether it's away from a spot for over `max_gap`.
// It's away while it's outside the radius, and while the log has no position.
import ./criteria { Criteria }
import ./geometry { Point, is_near }
import ./spells { Spell }

// Where the spells of an ignored slip count as being.
pub type SlipView = as_logged | where_the_pole_stood

pub type Presence {
  spot: Point,
  slips: SlipView,
  pub readonly last_seen: Moment,
  pub readonly is_inside: Bool = true,
}

pub fn Presence.new(spot: Point, last_seen: Moment, slips: SlipView) -> Presence {
  Presence { spot, slips, last_seen }
}

pub fn Presence.lapses_before(self, next: Spell, criteria: Criteria) -> Bool {
  next.start - @last_seen > criteria.max_gap
}

pub fn Presence.follow(edit self, next: Spell, criteria: Criteria) {
  if next.slip is none or @slips is :as_logged {
    @is_inside = is_near(@spot, next.point, criteria.radius)
  }

  if @is_inside { @last_seen = next.end }
}

pub fn Presence.lasts_through(self, spells: [Spell], criteria: Criteria) -> Bool {
  var pole = self
  for spell in spells {
    if pole.lapses_before(spell, criteria) { return false }
    pole.follow(spell, criteria)
  }

  true
}
