// Holds back a marker that its own fixes confirm, if the rest of the log contradicts them.
//
// Stops without a fix play no part, so here `stops` are just those with one, in order of time.
import ./consensus { Measurement, Verdict }
import ./criteria { Criteria }
import ./geometry { Length, Point, Tolerance, are_near, is_near }
import ./measurements
import ./spells { Spell }
import ./survey { Marker, Stop }

part proofs/majority

// Returns the marker's final verdict.
pub fn review(marker: Marker, stops: [Stop], criteria: Criteria) -> Verdict {
  :confirmed(point, accepted) = marker.verdict else return marker.verdict
  if is_overturned(marker, stops, criteria) {
    return :held_back(point, accepted, :unnoted_conflict)
  }

  marker.verdict
}

// Whether the marker would lose the confirmation that its own fixes give it, or one of the accepted
// fixes, if the nearby spells without a note were its own too.
pub fn is_overturned(marker: Marker, stops: [Stop], criteria: Criteria) -> Bool {
  :confirmed(point, accepted) = marker.verdict.without_hold() else return false
  nearby = nearby_spells(marker.name, point, stops, criteria.radius)
  not nearby.is_empty()
    and not survives(accepted, survey.own_spells(marker.stops) + nearby, criteria)
}

// Whether these spells confirm a marker, and accept each fix that was accepted before.
fn survives(accepted: [Measurement], spells: [Spell], criteria: Criteria) -> Bool {
  claim if result { are_in_majority(accepted, spells, criteria.tolerance) }
  claim if are_enough(accepted, spells, criteria.quorum)
      and measurements.spells_agree(spells, spells, criteria.tolerance) {
    result
  }

  // The order decides which of two equally long spells speaks for a fix.
  collected = measurements.collect(spells.sorted_by(spell => spell.first), criteria.tolerance)
  prove if are_enough(accepted, spells, criteria.quorum) { collected.size >= accepted.size } by {
    pigeonhole(accepted, each => each.fix, collected.map(each => each.fix))
  }

  :confirmed(_, kept) =
    consensus.judge(collected, criteria.tolerance, criteria.quorum) else return false
  prove if accepted.all(each => kept.any(other => other.fix == each.fix)) {
    are_in_majority(accepted, spells, criteria.tolerance)
  } by {
    majority_is_shown(accepted, collected, kept, spells, criteria.tolerance)
  }

  accepted.all(each => kept.any(other => other.fix == each.fix))
}

pub fn nearby_spells(name: Text, point: Point, stops: [Stop], radius: Length) -> List<Spell> {
  claim every spell: Spell {
    result.has(spell) == is_nearby(spell, name, point, stops, radius)
  }

  is_reached = walk(name, stops)
  var nearby = List<Spell>()
  for at, stop in stops {
    if not is_reached[at] or not stop.names.is_empty() { continue }
    nearby.append(
      stop.visit.spells.filter(spell => spell.is_usable() and is_near(point, spell.point, radius))
    )
  }

  nearby
}

// Says of each stop whether it's one of the marker's own, or on the way from one.
fn walk(name: Text, stops: [Stop]) -> List<Bool> {
  claim result.size == stops.size
  claim every at in 0..stops.size { result[at] == is_on_the_way(at, name, stops) }

  var is_reached = List<Bool>(), is_walking = false
  for at, stop in stops {
    invariant is_reached.size == at and is_walking == is_ahead(at - 1, name, stops)
    invariant every done in 0..at { is_reached[done] == is_ahead(done, name, stops) }

    if stop.visit.was_carried_to { is_walking = false }
    if not stop.names.is_empty() { is_walking = stop.is_only_for(name) }
    is_reached.push(is_walking)
  }

  is_walking = false
  for at, stop in reverse stops {
    invariant is_reached.size == stops.size
    invariant is_walking
      == (at < stops.size and is_behind(at, name, stops) and not stops[at].visit.was_carried_to)
    invariant every each in 0..stops.size {
      is_reached[each]
        == (is_ahead(each, name, stops) or (each >= at and is_behind(each, name, stops)))
    }

    if not stop.names.is_empty() { is_walking = stop.is_only_for(name) }
    if is_walking { is_reached[at] = true }
    if stop.visit.was_carried_to { is_walking = false }
  }

  is_reached
}

// Whether more than half of the fixes in these spells all agree, and the accepted ones are among
// them.
pub spec fn are_in_majority(
  accepted: [Measurement],
  spells: [Spell],
  tolerance: Tolerance,
) -> Bool {
  any all: List<Measurement> {
    any majority: List<Measurement> {
      measurements.counts_every_fix(all, spells)
        and 2 * majority.size > all.size
        and consensus.are_independent(majority)
        and consensus.all_agree(majority, tolerance)
        and every each in majority { measurements.comes_from(each, spells) }
        and every each in accepted {
          any other in majority { other.fix == each.fix }
        }
    }
  }
}

// Whether the spell is usable, and lies within the radius, at a stop on the way that has no note.
pub spec fn is_nearby(spell: Spell, name: Text, point: Point, stops: [Stop], radius: Int) -> Bool {
  spell.defect is none and are_near(point, spell.point, radius) and any at, stop in stops {
    stop.names.is_empty() and stop.visit.spells.has(spell) and is_on_the_way(at, name, stops)
  }
}

spec fn is_on_the_way(at: Int, name: Text, stops: [Stop]) -> Bool {
  is_ahead(at, name, stops) or is_behind(at, name, stops)
}

spec fn is_ahead(at: Int, name: Text, stops: [Stop]) -> Bool {
  any own, stop in stops {
    stop.names == [name] and own <= at and is_clear(own, at, name, stops)
  }
}

spec fn is_behind(at: Int, name: Text, stops: [Stop]) -> Bool {
  any own, stop in stops {
    stop.names == [name] and at <= own and is_clear(at, own, name, stops)
  }
}

// Whether the log goes from the first stop to the last with no carrying, and no other marker's
// stop.
spec fn is_clear(first: Int, last: Int, name: Text, stops: [Stop]) -> Bool {
  every at, stop in stops {
    if first <= at <= last {
      (stop.names.is_empty() or stop.names == [name])
        and (at == first or not stop.visit.was_carried_to)
    }
  }
}

spec fn are_enough(accepted: [Measurement], spells: [Spell], quorum: Int) -> Bool {
  accepted.size >= quorum
    and consensus.are_independent(accepted)
    and every each in accepted { measurements.comes_from(each, spells) }
}
