// Finds where an unbroken fix was carried from one stay towards the next.
import ./criteria { Criteria }
import ./geometry { are_near, is_near, is_nearer, lies_nearer }
import ./spells { Spell, are_in_order }

// The indexes of the first and last fixed spell that one fix has between two stays, or at them.
data Track { began: Size, ended: Size }

// Whether these are two fixed stays, with no other between them.
pub spec fn are_successive(spells: [Spell], from: Int, to: Int, criteria: Criteria) -> Bool {
  0 <= from < to < spells.size
    and spells[from].is_fixed_stay(criteria)
    and spells[to].is_fixed_stay(criteria)
    and every at in from + 1..to { not spells[at].is_fixed_stay(criteria) }
}

// Whether the log shows that a fix was carried from the first stay to the spot of the second.
pub spec fn is_carried(spells: [Spell], from: Int, to: Int, criteria: Criteria) -> Bool {
  opaque
  any track: Track {
    is_track(spells, from, to, track) and leads_to(spells, from, to, track, criteria)
  }
}

spec fn is_track(spells: [Spell], from: Int, to: Int, track: Track) -> Bool {
  0 <= from <= track.began <= track.ended <= to < spells.size
    and spells[track.began].is_fixed()
    and spells[track.ended].is_fixed()
    and every at in from..=to {
      if spells[at].is_fixed() {
        (spells[at].fix == spells[track.began].fix) == (track.began <= at <= track.ended)
      }
    }
}

// This is the rule as README.md gives it.
spec fn leads_to(spells: [Spell], from: Int, to: Int, track: Track, criteria: Criteria) -> Bool {
  if not 0 <= from <= track.began <= track.ended <= to < spells.size { return false }

  (old_spot, new_spot) = (spells[from].point, spells[to].point)
  (began, ended) = (spells[track.began].point, spells[track.ended].point)
  not are_near(old_spot, ended, criteria.steady)
    and lies_nearer(old_spot, began, than: ended)
    and lies_nearer(new_spot, ended, than: old_spot)
    and any at in track.began + 1..track.ended {
      spells[at].is_fixed()
        and (spells[from].fix == spells[to].fix
          or not (are_near(began, spells[at].point, criteria.steady)
            or are_near(ended, spells[at].point, criteria.steady)))
    }
}

// Whether `ends` parts just those successive stays that a fix was carried between.
pub spec fn marks_carryings(ends: Set<Int>, spells: [Spell], criteria: Criteria) -> Bool {
  every to in 0..spells.size {
    every from in 0..to {
      if are_successive(spells, from, to, criteria) {
        is_carried(spells, from, to, criteria) == any at in from + 1..=to { ends.has(at) }
      }
    }
  }
}

// The indexes of the spells at which a carried fix reached a new spot.
pub fn ends(spells: [Spell], criteria: Criteria) -> Set<Int> {
  proved require are_in_order(spells)
  claim marks_carryings(result, spells, criteria)

  var found = Set<Int>(), last_stay: Int? = none
  for at, spell in spells {
    invariant if last_stay is some(stay) { 0 <= stay < at and spells[stay].is_fixed_stay(criteria) }
    invariant every passed in (last_stay else -1) + 1..at {
      not spells[passed].is_fixed_stay(criteria)
    }

    invariant every end: Int {
      if found.has(end) { end <= (last_stay else -1) and last_stay is not none }
    }

    invariant every to in 0..at {
      every from in 0..to {
        if are_successive(spells, from, to, criteria) {
          is_carried(spells, from, to, criteria) == any end in from + 1..=to { found.has(end) }
        }
      }
    }

    if not spell.is_fixed_stay(criteria) { continue }
    if last_stay is some(from) and carrying_end(spells, from, at, criteria) is some(end) {
      found.add(end)
    }

    last_stay = at
  }

  found
}

// If a fix was carried from the stay at `from` towards the one at `to`, this returns the index of
// the spell at which it came to rest.
fn carrying_end(spells: [Spell], from: Int, to: Int, criteria: Criteria) -> Int? {
  proved require are_in_order(spells) and 0 <= from < to < spells.size
  claim (result is not none) == is_carried(spells, from, to, criteria)
  claim if result is some(end) { from < end <= to }

  (old_spot, new_spot) = (spells[from].point, spells[to].point)
  var found: Int? = none
  all = tracks(spells, from, to)
  for done, track in all {
    invariant (found is not none)
      == any at in 0..done { leads_to(spells, from, to, all[at], criteria) }

    (began, ended) = (spells[track.began].point, spells[track.ended].point)
    is_carried_away = is_followed(spells, track, spells[from].fix == spells[to].fix, criteria)
      and not is_near(old_spot, ended, criteria.steady)
      and is_nearer(old_spot, began, than: ended)
    if not is_carried_away or not is_nearer(new_spot, ended, than: old_spot) { continue }

    // Of several carryings, the first ends the visit, unless a later one set out from it again.
    if found is none or is_nearer(began, old_spot, than: new_spot) {
      found = resting_place(spells, track, criteria)
    }
  }

  found
}

fn tracks(spells: [Spell], from: Int, to: Int) -> List<Track> {
  proved require are_in_order(spells) and 0 <= from < to < spells.size
  claim every track in result { is_track(spells, from, to, track) }
  claim every at in from..=to {
    if spells[at].is_fixed() {
      any track in result { track.began <= at <= track.ended }
    }
  }

  var found = List<Track>()
  for at in from..to + 1 {
    invariant every track in found { is_track(spells, from, at - 1, track) }
    invariant every later in 0..found.size {
      every earlier in 0..later { found[earlier].ended < found[later].began }
    }

    invariant every passed in from..at {
      if spells[passed].is_fixed() {
        any track in found { track.began <= passed <= track.ended }
      }
    }

    if not spells[at].is_fixed() { continue }
    if found.last() is some(track) and spells[track.began].fix == spells[at].fix {
      found[found.size - 1].ended = at
    } else {
      found.push(Track { began: at, ended: at })
    }
  }

  found
}

// Whether the fix has readings along the way. A leap without any may be the receiver changing its
// mind. A flicker also cuts a fix into spells, so unless the fix stood at both ends, one of them
// has to be clear of both.
fn is_followed(
  spells: [Spell],
  track: Track,
  stood_at_both_ends: Bool,
  criteria: Criteria,
) -> Bool {
  (began, ended) = (spells[track.began].point, spells[track.ended].point)
  for at in track.began + 1..track.ended {
    point = spells[at].point
    is_clear =
      not is_near(began, point, criteria.steady) and not is_near(ended, point, criteria.steady)
    if spells[at].is_fixed() and (stood_at_both_ends or is_clear) { return true }
  }

  false
}

// The index of the fixed spell from which the track stays within `steady` of its end.
fn resting_place(spells: [Spell], track: Track, criteria: Criteria) -> Int {
  proved require track.began < track.ended < spells.size
  claim track.began < result <= track.ended

  var rest = track.ended
  for at in reverse track.began + 1..track.ended {
    if not spells[at].is_fixed() { continue }
    if not is_near(spells[track.ended].point, spells[at].point, criteria.steady) { break }
    rest = at
  }

  rest
}
