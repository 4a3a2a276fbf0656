// Finds the visits that only an ignored stay parts, as when the pole slips and is put back.
//
// Such a stay still ends a visit, since it may have been at some other spot, which a note made
// there has to name. But it mustn't cost a marker the fixes that are taken once the pole is back.
import ./criteria { Criteria }
import ./geometry { are_near, is_near }
import ./spells { Spell, are_untouched }
import ./visits { Visit }

// For each visit, the index of the first of those that it shares its notes with. `matches` has the
// index of each note's visit.
pub fn origins(found: [Visit], spells: [Spell], matches: [Int?], criteria: Criteria) -> List<Int> {
  claim result.size == found.size

  // Without a stretch, each visit keeps its notes to itself.
  claim if are_untouched(spells) and every visit in found { are_untouched(visit.spells) } {
    every at, origin in result { origin == at }
  }

  join_slips(follow_returns(found, spells, criteria), found, spells, matches, criteria)
}

// For each visit, the index of the one that it goes on from, through any number of returns. That's
// its own index if it's no return.
fn follow_returns(found: [Visit], spells: [Spell], criteria: Criteria) -> List<Int> {
  claim result.size == found.size and every at, origin in result { 0 <= origin <= at }

  // Without a stretch, no visit is a return.
  claim if are_untouched(spells) and every visit in found { are_untouched(visit.spells) } {
    every at, origin in result { origin == at }
  }

  // A return is never to some other place.
  claim every at, origin in result {
    origin == at or any earlier in 0..at {
      result[earlier] == origin and is_back(found[at], found[earlier], criteria)
    }
  }

  var all = List<Int>(), latest: Int? = none
  for at, visit in found {
    invariant all.size == at and if latest is some(before) { 0 <= before < at }
    invariant every done, origin in all { 0 <= origin <= done and all[origin] == origin }

    if latest is some(before) and is_return(found, all[before], before, at, spells, criteria) {
      all.push(all[before])
    } else {
      all.push(at)
    }

    if visit.spells.any(spell => is_kept_stay(spell, criteria)) { latest = at }
  }

  all
}

// Whether a fix stood in each visit, outside any stretch, with the two within the radius. If a fix
// was carried to the later visit, they have to be within `steady`.
spec fn is_back(later: Visit, earlier: Visit, criteria: Criteria) -> Bool {
  any a in earlier.spells {
    any b in later.spells {
      a.is_fixed_stay(criteria)
        and not a.is_ignored
        and b.is_fixed_stay(criteria)
        and not b.is_ignored
        and (are_near(a.point, b.point, criteria.steady)
          or (are_near(a.point, b.point, criteria.radius) and not later.was_carried_to))
    }
  }
}

// Whether it's a fixed stay that the stretches have left long enough.
fn is_kept_stay(spell: Spell, criteria: Criteria) -> Bool {
  spell.is_fixed_stay(criteria) and not spell.is_ignored and not spell.stands_for_a_stay
}

fn is_spoilt_stay(spell: Spell, criteria: Criteria) -> Bool {
  spell.is_fixed_stay(criteria) and not is_kept_stay(spell, criteria)
}

// Whether visit `at` goes on from `before`, which goes on from `origin`.
fn is_return(
  found: [Visit],
  origin: Int,
  before: Int,
  at: Int,
  spells: [Spell],
  criteria: Criteria,
) -> Bool {
  require 0 <= origin <= before < at < found.size
  claim if result {
    is_back(found[at], found[before], criteria) or is_back(found[at], found[origin], criteria)
  }

  claim if origin == before and are_untouched(spells) and are_untouched(found[before].spells) {
    not result
  }

  back = found[at].spells.first_where(spell => is_kept_stay(spell, criteria)) else return false
  left = found[before].spells.last_where(spell => is_kept_stay(spell, criteria)) else return false
  first = found[origin].spells.first_where(spell => is_kept_stay(spell, criteria)) else return false

  var last_seen = left.end, has_spoilt_stay_between = false
  for spell in between(left, back, spells) {
    invariant if are_untouched(spells) { not has_spoilt_stay_between }

    if spell.start - last_seen > criteria.max_gap { return false }
    if is_near(first.point, spell.point, criteria.radius) { last_seen = spell.end }
    if is_spoilt_stay(spell, criteria) { has_spoilt_stay_between = true }
  }

  if back.start - last_seen > criteria.max_gap { return false }

  // After a carrying, any spot but the one that was left may be a new one.
  if found[before + 1..=at].any(visit => visit.was_carried_to) {
    return has_spoilt_stay_between and is_near(left.point, back.point, criteria.steady)
  }

  // A spoilt stay can also end a visit by shifting the point that its radius is measured from.
  may_be_off_centre =
    before != origin or found[before].spells.any(spell => is_spoilt_stay(spell, criteria))
  (has_spoilt_stay_between or may_be_off_centre)
    and is_near(first.point, back.point, criteria.radius)
}

// A note that's written while the pole is off the pin falls in the slip's own visit, so this gives
// that visit the pin's origin. A pin with a note of its own is left alone, since the other note may
// be for another marker.
fn join_slips(
  returns: [Int],
  found: [Visit],
  spells: [Spell],
  matches: [Int?],
  criteria: Criteria,
) -> List<Int> {
  require returns.size == found.size
  claim result.size == returns.size

  // A visit is only joined to one that's returned to later, and that has no note.
  claim every at, origin in result {
    origin == returns[at]
      or (any later in at + 1..returns.size { returns[later] == origin and origin != later }
        and every matched in matches {
          not (matched is some(other) and returns.get(other) == origin)
        })
  }

  noted = Set.of(matches.filter_map(matched => matched.map(at => returns[at])))
  var joined = copy returns, latest: Int? = none
  for at, visit in found {
    back = visit.spells.first_where(spell => is_kept_stay(spell, criteria)) else continue
    if latest is some(before) and returns[at] != at and not noted.has(returns[at]) {
      left = found[before].spells.last_where(spell => is_kept_stay(spell, criteria))
        else panic("`latest` has a kept stay")
      if is_slip(left, back, spells, criteria) {
        for slip in before + 1..at {
          if found[slip].has_fix(criteria) { joined[slip] = returns[at] }
        }
      }
    }

    latest = at
  }

  joined
}

// Whether every fixed spell between the two is within the radius, and ignored if it's off the spot.
// A stretch that's meant for another pin leaves some of the walk there and back in sight.
fn is_slip(left: Spell, back: Spell, spells: [Spell], criteria: Criteria) -> Bool {
  between(left, back, spells).all(spell => {
    limit = if spell.is_ignored { criteria.radius } else { criteria.steady }
    not spell.is_fixed() or is_near(left.point, spell.point, limit)
  })
}

fn between(left: Spell, back: Spell, spells: [Spell]) -> [Spell] {
  claim if are_untouched(spells) { are_untouched(result) }

  after = spells[spells.partition_point(spell => spell.first <= left.first)..]
  after[..after.partition_point(spell => spell.first < back.first)]
}
