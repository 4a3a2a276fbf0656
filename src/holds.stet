// Holds back a marker that its own fixes confirm, if the rest of the log contradicts them.
import ./consensus { Measurement, Verdict }
import ./criteria { Criteria }
import ./geometry { Point, Tolerance, are_near, is_near }
import ./markers { Marker, are_enough, own_spells, rests_on_own_spells }
import ./measurements
import ./spells { Spell, can_be_measured }
import ./stops { Stop }

part proofs/majority

// `markers` have the verdicts of their own fixes, so one that's held back still holds back another.
pub fn apply(take markers: List<Marker>, stops: [Stop], criteria: Criteria) -> List<Marker> {
  proved require every marker in markers { marker.verdict is not :held_back(_, _, _) }
  proved require every marker in markers { rests_on_own_spells(marker, criteria.quorum) }
  claim result.size == (old markers).size
  claim every at, marker in result {
    marker.name == (old markers)[at].name
      and marker.stops == (old markers)[at].stops
      and marker.measurements == (old markers)[at].measurements
      and marker.verdict.without_hold() == (old markers)[at].verdict
  }

  claim every marker in result { names_first_twin(marker, result, criteria.tolerance) }
  claim every marker in result { heeds_nearby_fixes(marker, stops, criteria) }

  verdicts = markers.map(marker => review(marker, markers, stops, criteria))
  for at, edit marker in markers { marker.verdict = verdicts[at] }
  markers
}

fn review(marker: Marker, markers: [Marker], stops: [Stop], criteria: Criteria) -> Verdict {
  :confirmed(point, accepted) = marker.verdict else return marker.verdict
  twin = markers.first_where(
    other => other.verdict is :confirmed(place, _)
      and is_near(point, place, criteria.tolerance.horizontal)
      and other.name != marker.name
  )

  if twin is some(other) { return :held_back(point, accepted, :same_place(other.name)) }
  if is_overturned(marker, stops, criteria) {
    return :held_back(point, accepted, :unnoted_conflict)
  }

  marker.verdict
}

// Whether the marker would lose the confirmation that its own fixes give it, or one of the accepted
// fixes, if the nearby spells without a note were its own too.
fn is_overturned(marker: Marker, stops: [Stop], criteria: Criteria) -> Bool {
  :confirmed(point, accepted) = marker.verdict.without_hold() else return false
  nearby = nearby_spells(marker.name, point, stops, criteria)
  not nearby.is_empty() and not survives(accepted, own_spells(marker.stops) + nearby, criteria)
}

// Whether these spells confirm a marker, and accept each fix that was accepted before.
fn survives(accepted: [Measurement], spells: [Spell], criteria: Criteria) -> Bool {
  claim if result { are_in_majority(accepted, spells, criteria.tolerance) }
  claim if are_enough(accepted, spells, criteria.quorum)
      and measurements.spells_agree(spells, spells, criteria.tolerance) {
    result
  }

  // The order decides which of two equally long spells speaks for a fix.
  collected = measurements.collect(spells.sorted_by(spell => spell.first), criteria.tolerance)
  prove if are_enough(accepted, spells, criteria.quorum) { collected.size >= accepted.size } by {
    pigeonhole(accepted, each => each.fix, collected.map(each => each.fix))
  }

  :confirmed(_, kept) =
    consensus.judge(collected, criteria.tolerance, criteria.quorum) else return false
  prove if accepted.all(each => kept.any(other => other.fix == each.fix)) {
    are_in_majority(accepted, spells, criteria.tolerance)
  } by {
    majority_is_shown(accepted, collected, kept, spells, criteria.tolerance)
  }

  accepted.all(each => kept.any(other => other.fix == each.fix))
}

fn nearby_spells(name: Text, point: Point, stops: [Stop], criteria: Criteria) -> List<Spell> {
  claim every spell: Spell {
    result.has(spell) == is_nearby(spell, name, point, stops, criteria)
  }

  is_reached = walk(name, stops, criteria)
  var nearby = List<Spell>()
  for at, stop in stops {
    if not is_reached[at] or not stop.names.is_empty() { continue }
    nearby.append(
      stop.visit.spells.filter(
        spell => spell.is_usable() and is_near(point, spell.point, criteria.radius)
      )
    )
  }

  nearby
}

// Says of each stop whether it's one of the marker's own, or on the way from one.
fn walk(name: Text, stops: [Stop], criteria: Criteria) -> List<Bool> {
  claim result.size == stops.size
  claim every at in 0..stops.size { result[at] == is_on_the_way(at, name, stops, criteria) }

  var is_reached = List<Bool>(), is_walking = false
  for at, stop in stops {
    invariant is_reached.size == at and is_walking == is_ahead(at - 1, name, stops, criteria)
    invariant every done in 0..at { is_reached[done] == is_ahead(done, name, stops, criteria) }

    if stop.visit.was_carried_to { is_walking = false }
    is_walking = walks_on(is_walking, stop, name, criteria)
    is_reached.push(is_walking)
  }

  is_walking = false
  for at, stop in reverse stops {
    invariant is_walking
      == (at < stops.size
        and is_behind(at, name, stops, criteria)
        and not stops[at].visit.was_carried_to)
    invariant every each in 0..stops.size {
      is_reached[each]
        == (is_ahead(each, name, stops, criteria)
          or (each >= at and is_behind(each, name, stops, criteria)))
    }

    is_walking = walks_on(is_walking, stop, name, criteria)
    if is_walking { is_reached[at] = true }
    if stop.visit.was_carried_to { is_walking = false }
  }

  is_reached
}

// The marker's own stop begins a walk, and another marker's ends it, unless that stop has no
// anchor. Looking for one is the slow part, so that comes last.
fn walks_on(is_walking: Bool, stop: Stop, name: Text, criteria: Criteria) -> Bool {
  if stop.names.is_empty() or stop.is_only_for(name) == is_walking { return is_walking }
  if stop.visit.has_anchor(criteria) { not is_walking } else { is_walking }
}

// Whether the marker is held back for the first other one at its place, or else there's none.
pub spec fn names_first_twin(marker: Marker, markers: [Marker], tolerance: Tolerance) -> Bool {
  if marker.verdict is :held_back(_, _, :same_place(name)) {
    any at, other in markers {
      other.name == name
        and are_at_one_place(marker, other, tolerance)
        and every earlier in 0..at { not are_at_one_place(marker, markers[earlier], tolerance) }
    }
  } else {
    every other in markers { not are_at_one_place(marker, other, tolerance) }
  }
}

// Whether these are two markers, which their own fixes confirm within the tolerance horizontally.
spec fn are_at_one_place(a: Marker, b: Marker, tolerance: Tolerance) -> Bool {
  a.name != b.name
    and a.verdict.without_hold() is :confirmed(here, _)
    and b.verdict.without_hold() is :confirmed(there, _)
    and are_near(here, there, tolerance.horizontal)
}

// Whether the marker is confirmed only if it isn't overturned, and held back for that only if it
// is. The rest says what that comes to, without judging it again.
pub spec fn heeds_nearby_fixes(marker: Marker, stops: [Stop], criteria: Criteria) -> Bool {
  opaque
  :confirmed(point, accepted) = marker.verdict.without_hold() else return true
  nearby = nearby_spells(marker.name, point, stops, criteria)
  together = own_spells(marker.stops) + nearby
  if marker.is_confirmed() {
    not is_overturned(marker, stops, criteria)
      and (nearby.is_empty() or are_in_majority(accepted, together, criteria.tolerance))
  } else if marker.verdict is :held_back(_, _, :unnoted_conflict) {
    is_overturned(marker, stops, criteria)
      and not nearby.is_empty()
      and not measurements.spells_agree(together, together, criteria.tolerance)
  } else {
    true
  }
}

// Whether more than half of the fixes in these spells all agree, and the accepted ones are among
// them.
spec fn are_in_majority(accepted: [Measurement], spells: [Spell], tolerance: Tolerance) -> Bool {
  any all: List<Measurement> {
    any majority: List<Measurement> {
      measurements.counts_every_fix(all, spells)
        and 2 * majority.size > all.size
        and consensus.are_independent(majority)
        and consensus.all_agree(majority, tolerance)
        and every each in majority { measurements.comes_from(each, spells) }
        and every each in accepted {
          any other in majority { other.fix == each.fix }
        }
    }
  }
}

// Whether the spell is usable, and lies within the radius, at a stop on the way that has no note.
spec fn is_nearby(
  spell: Spell,
  name: Text,
  point: Point,
  stops: [Stop],
  criteria: Criteria,
) -> Bool {
  can_be_measured(spell)
    and are_near(point, spell.point, criteria.radius)
    and any at, stop in stops {
      stop.names.is_empty()
        and stop.visit.spells.has(spell)
        and is_on_the_way(at, name, stops, criteria)
    }
}

spec fn is_on_the_way(at: Int, name: Text, stops: [Stop], criteria: Criteria) -> Bool {
  is_ahead(at, name, stops, criteria) or is_behind(at, name, stops, criteria)
}

spec fn is_ahead(at: Int, name: Text, stops: [Stop], criteria: Criteria) -> Bool {
  any own, stop in stops {
    is_start(stop, name, criteria) and own <= at and is_clear(own, at, name, stops, criteria)
  }
}

spec fn is_behind(at: Int, name: Text, stops: [Stop], criteria: Criteria) -> Bool {
  any own, stop in stops {
    is_start(stop, name, criteria) and at <= own and is_clear(at, own, name, stops, criteria)
  }
}

spec fn is_start(stop: Stop, name: Text, criteria: Criteria) -> Bool {
  stop.names == [name] and stop.visit.has_anchor(criteria)
}

// Whether the log goes from the first stop to the last with no carrying, and no other marker's
// stop with an anchor.
spec fn is_clear(first: Int, last: Int, name: Text, stops: [Stop], criteria: Criteria) -> Bool {
  every at, stop in stops {
    if first <= at <= last {
      (stop.names.is_empty() or stop.names == [name] or not stop.visit.has_anchor(criteria))
        and (at == first or not stop.visit.was_carried_to)
    }
  }
}
