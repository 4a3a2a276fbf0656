// Finds where an unbroken fix was carried from one anchor towards the next.
//
// A spell on the move is about twice `steady` long, so the way is followed reading by reading.
import ./criteria { Criteria }
import ./geometry { Length, Point, are_near, is_near, is_nearer, lies_nearer }
import ./ignoring/exceptions { ends_in_a_slip, is_ignored_round_trip }
import ./receiver_log { Reading }
import ./spells { Spell, are_in_order }

// The indexes of the first and last fixed spell that one fix has between two anchors, or at them.
data Track { began: Size, ended: Size }

// Where a track began and ended, and the indexes of its readings from the one place to the other.
data Way { began: Point, ended: Point, first: Size, last: Size }

// Whether these are two anchors, with no other between them.
pub spec fn are_successive(spells: [Spell], from: Int, to: Int, criteria: Criteria) -> Bool {
  0 <= from < to < spells.size
    and spells[from].is_anchor(criteria)
    and spells[to].is_anchor(criteria)
    and every at in from + 1..to { not spells[at].is_anchor(criteria) }
}

// Whether the log shows that a fix was carried from the first anchor to the spot of the second.
pub spec fn is_carried(
  spells: [Spell],
  from: Int,
  to: Int,
  readings: [Reading],
  criteria: Criteria,
) -> Bool {
  opaque
  any track: Track {
    is_track(spells, from, to, track) and leads_to(spells, from, to, track, readings, criteria)
  }
}

spec fn is_track(spells: [Spell], from: Int, to: Int, track: Track) -> Bool {
  0 <= from <= track.began <= track.ended <= to < spells.size
    and spells[track.began].is_fixed()
    and spells[track.ended].is_fixed()
    and every at in from..=to {
      if spells[at].is_fixed() {
        (spells[at].fix == spells[track.began].fix) == (track.began <= at <= track.ended)
      }
    }
}

// This is the rule as README.md gives it.
spec fn leads_to(
  spells: [Spell],
  from: Int,
  to: Int,
  track: Track,
  readings: [Reading],
  criteria: Criteria,
) -> Bool {
  opaque
  if not 0 <= from <= track.began <= track.ended <= to < spells.size { return false }

  (old_spot, new_spot) = (spells[from].point, spells[to].point)
  began = if track.began == from { old_spot } else { spells[track.began].first_point }
  ended = if track.ended == to { new_spot } else { spells[track.ended].last_point }
  from < track.ended
    and not are_near(old_spot, ended, criteria.steady)
    and lies_nearer(old_spot, began, than: ended)
    and lies_nearer(new_spot, ended, than: old_spot)
    and (not are_near(old_spot, new_spot, criteria.steady) or spells[track.ended].slip is none)
    and (not are_near(began, ended, criteria.steady)
      or every at in track.began..=track.ended { not spells[at].is_ignored })
    and any at, reading in readings {
      spells[track.began].first <= at <= spells[track.ended].last
        and (track.began != from
          or avoids(old_spot, readings, at, spells[from].last, criteria.steady))
        and (track.ended != to or avoids(new_spot, readings, spells[to].first, at, criteria.steady))
        and reading.status is :fixed
        and reading.position is some(position)
        and not are_near(began, position.ground, criteria.steady)
        and not are_near(ended, position.ground, criteria.steady)
    }
}

// Whether none of the readings from `first` to `last` is within `steady` of the spot.
spec fn avoids(spot: Point, readings: [Reading], first: Int, last: Int, steady: Int) -> Bool {
  every at, reading in readings {
    if first <= at <= last and reading.position is some(position) {
      not are_near(spot, position.ground, steady)
    }
  }
}

// Whether `ends` parts just those successive anchors that a fix was carried between.
pub spec fn marks_carryings(
  ends: Set<Int>,
  spells: [Spell],
  readings: [Reading],
  criteria: Criteria,
) -> Bool {
  every to in 0..spells.size {
    every from in 0..to {
      if are_successive(spells, from, to, criteria) {
        is_carried(spells, from, to, readings, criteria) == any at in from + 1..=to { ends.has(at) }
      }
    }
  }
}

// The indexes of the spells at which a carried fix reached a new spot.
pub fn ends(spells: [Spell], readings: [Reading], criteria: Criteria) -> Set<Int> {
  proved require are_in_order(spells)
  claim marks_carryings(result, spells, readings, criteria)

  var found = Set<Int>(), last_anchor: Int? = none
  for at, spell in spells {
    invariant if last_anchor is some(last) { 0 <= last < at and spells[last].is_anchor(criteria) }
    invariant every passed in (last_anchor else -1) + 1..at {
      not spells[passed].is_anchor(criteria)
    }

    invariant every end: Int {
      if found.has(end) { end <= (last_anchor else -1) and last_anchor is not none }
    }

    invariant every to in 0..at {
      every from in 0..to {
        if are_successive(spells, from, to, criteria) {
          is_carried(spells, from, to, readings, criteria)
            == any end in from + 1..=to { found.has(end) }
        }
      }
    }

    if not spell.is_anchor(criteria) { continue }
    if last_anchor is some(from)
        and carrying_end(spells, from, at, readings, criteria) is some(end) {
      found.add(end)
    }

    last_anchor = at
  }

  found
}

// Whether the spell at `to` is an anchor that a fix was carried to, from the one before it.
pub fn is_destination(spells: [Spell], to: Int, readings: [Reading], criteria: Criteria) -> Bool {
  proved require are_in_order(spells) and 0 <= to < spells.size
  claim result == any from in 0..to {
    are_successive(spells, from, to, criteria) and is_carried(spells, from, to, readings, criteria)
  }

  if not spells[to].is_anchor(criteria) { return false }
  from = spells[..to].find_last_where(spell => spell.is_anchor(criteria)) else return false
  carrying_end(spells, from, to, readings, criteria) is not none
}

// If a fix was carried from the anchor at `from` towards the one at `to`, this returns the index
// of the spell at which it came to rest.
fn carrying_end(
  spells: [Spell],
  from: Int,
  to: Int,
  readings: [Reading],
  criteria: Criteria,
) -> Int? {
  proved require are_in_order(spells) and 0 <= from < to < spells.size
  claim (result is not none) == is_carried(spells, from, to, readings, criteria)
  claim if result is some(end) { from < end <= to }

  (old_spot, new_spot) = (spells[from].point, spells[to].point)
  var found: Int? = none
  all = tracks(spells, from, to)
  for done, track in all {
    invariant (found is not none)
      == any at in 0..done { leads_to(spells, from, to, all[at], readings, criteria) }

    way = way_carried(track, spells, from, to, readings, criteria) else continue

    // Of several carryings, the first ends the visit, unless a later one set out from it again.
    if found is none or is_nearer(way.began, old_spot, than: new_spot) {
      found = resting_place(spells, track, way.ended, criteria.steady)
    }
  }

  found
}

fn tracks(spells: [Spell], from: Int, to: Int) -> List<Track> {
  proved require are_in_order(spells) and 0 <= from < to < spells.size
  claim every track in result { is_track(spells, from, to, track) }
  claim every at in from..=to {
    if spells[at].is_fixed() {
      any track in result { track.began <= at <= track.ended }
    }
  }

  var found = List<Track>()
  for at in from..to + 1 {
    invariant every track in found { is_track(spells, from, at - 1, track) }
    invariant every later in 0..found.size {
      every earlier in 0..later { found[earlier].ended < found[later].began }
    }

    invariant every passed in from..at {
      if spells[passed].is_fixed() {
        any track in found { track.began <= passed <= track.ended }
      }
    }

    if not spells[at].is_fixed() { continue }
    if found.last() is some(track) and spells[track.began].fix == spells[at].fix {
      found[found.size - 1].ended = at
    } else {
      found.push(Track { began: at, ended: at })
    }
  }

  found
}

// Returns none unless the track carried its fix from the anchor at `from` towards the one at `to`.
fn way_carried(
  track: Track,
  spells: [Spell],
  from: Int,
  to: Int,
  readings: [Reading],
  criteria: Criteria,
) -> Way? {
  proved require are_in_order(spells)
    and 0 <= from <= track.began <= track.ended <= to < spells.size
  claim (result is not none) == leads_to(spells, from, to, track, readings, criteria)
  claim if result is not none { from < track.ended }

  if track.ended == from { return none }

  (old_spot, new_spot) = (spells[from].point, spells[to].point)
  way = way_of(track, spells, from, to, readings, criteria.steady)
  is_followed = readings[way.first..=way.last].any(reading => way.passes(reading, criteria.steady))
  is_carried_away = is_followed
    and not is_near(old_spot, way.ended, criteria.steady)
    and is_nearer(old_spot, way.began, than: way.ended)
  if not is_carried_away or not is_nearer(new_spot, way.ended, than: old_spot) { return none }

  is_only_a_slip = ends_in_a_slip(spells[track.ended], old_spot, new_spot, criteria.steady)
    or is_ignored_round_trip(
      spells[track.began..=track.ended],
      way.began,
      way.ended,
      criteria.steady,
    )
  if is_only_a_slip { none } else { way }
}

// A stay counts as one place. Any other spell may be on the move, so its end is a single reading.
fn way_of(
  track: Track,
  spells: [Spell],
  from: Int,
  to: Int,
  readings: [Reading],
  steady: Length,
) -> Way {
  proved require are_in_order(spells)

  (opening, closing) = (spells[track.began], spells[track.ended])
  (began, first) = if track.began == from {
    (opening.point, departure(opening, readings, steady))
  } else {
    (opening.first_point, opening.first)
  }

  (ended, last) = if track.ended == to {
    (closing.point, arrival(closing, readings, steady))
  } else {
    (closing.last_point, closing.last)
  }

  Way { began, ended, first, last }
}

// Whether this is a fixed reading along the way. A leap without any may be the receiver changing
// its mind.
fn Way.passes(self, reading: Reading, steady: Length) -> Bool {
  reading.status is :fixed
    and reading.position is some(position)
    and not is_near(@began, position.ground, steady)
    and not is_near(@ended, position.ground, steady)
}

fn is_at(reading: Reading, spot: Point, steady: Length) -> Bool {
  reading.position is some(position) and is_near(spot, position.ground, steady)
}

// The index of the stay's last reading at its spot. Any after that are the start of the way out.
fn departure(stay: Spell, readings: [Reading], steady: Length) -> Size {
  proved require stay.first <= stay.last
  claim stay.first <= result <= stay.last
  claim avoids(stay.point, readings, result + 1, stay.last, steady)
  claim result == stay.first or not avoids(stay.point, readings, result, result, steady)

  for at in reverse stay.first..stay.last + 1 {
    if is_at(readings[at], stay.point, steady) { return at }
  }

  stay.first
}

// The index of the stay's first reading at its spot. Any before that are the end of the way in.
fn arrival(stay: Spell, readings: [Reading], steady: Length) -> Size {
  proved require stay.first <= stay.last
  claim stay.first <= result <= stay.last
  claim avoids(stay.point, readings, stay.first, result - 1, steady)
  claim result == stay.last or not avoids(stay.point, readings, result, result, steady)

  for at in stay.first..stay.last + 1 {
    if is_at(readings[at], stay.point, steady) { return at }
  }

  stay.last
}

// The index of the fixed spell from which the track stays within `steady` of its end, but for lone
// readings. The one in which it arrives may have only its last reading there.
fn resting_place(spells: [Spell], track: Track, end: Point, steady: Length) -> Int {
  proved require track.ended < spells.size
  claim result == track.ended or track.began < result < track.ended

  var rest = track.ended, has_strayed = false
  for at in reverse track.began + 1..track.ended {
    spell = spells[at]
    if not spell.is_fixed() { continue }
    if is_near(end, spell.point, steady) or is_near(end, spell.last_point, steady) {
      (rest, has_strayed) = (at, false)
    } else if has_strayed or spell.readings > 1 {
      break
    } else {
      has_strayed = true
    }
  }

  rest
}
