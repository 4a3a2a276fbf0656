// Decides whether the pole is back on a spot that it left in a stretch. There are three rules, and
// each gets what those before it have left.
//
// 1. `by_same_fix`: the fix that left is back within `steady`. This is the surest sign.
// 2. `by_next_stay`: that fix doesn't show it, and the log looks like a carrying, but the next stay
//    that's kept is within `steady` of the spot.
// 3. `origins`: no fix was carried, but an ignored one ended the visit, and the next is within the
//    radius.
//
// The first two find slips among the spells, before there are visits. The third links two visits.
// Under each, the pole mustn't be away for longer than `max_gap`.
import ../criteria { Criteria }
import ../geometry { are_near, is_near }
import ../presence { Presence }
import ../spells { Spell, are_untouched }
import ../visits { Visit }
import ./slips { Slip }

// The pole is back if a fix is last seen, or next has a kept stay, within `steady` of where it
// stood.
pub fn by_same_fix(spells: [Spell], criteria: Criteria) -> List<Slip> {
  // `from` is the fix's first spell, or its latest kept stay.
  var found = List<Slip>(), from = 0
  for back, spell in spells {
    if not spell.is_fixed() { continue }
    if not spells[from].is_fixed() or spells[from].fix != spell.fix { from = back }

    is_kept = spell.is_kept_stay(criteria)
    is_last = spells[back + 1..].first_where(next => next.is_fixed())?.fix != spell.fix
    if not is_kept and not is_last { continue }

    end = if is_kept { spell.point } else { spell.last_point }
    for left in from..back {
      if not is_near(spells[left].point, end, criteria.steady) { continue }
      if left != from and not is_standing(spells[left], criteria) { continue }

      slip = Slip { left, back }
      if is_ignored_and_brief(slip, spells, criteria) { found.push(slip) }
      break
    }

    from = back
  }

  found
}

// A single reading, or a short spell that's ignored, may be a step on the way out.
fn is_standing(spell: Spell, criteria: Criteria) -> Bool {
  spell.is_fixed() and (spell.is_stay(criteria) or (spell.readings > 1 and not spell.is_ignored))
}

// After a carrying, the pole is back if the next stay that's kept is within `steady` of the last.
// Ignored stays since then count too.
pub fn by_next_stay(spells: [Spell], carried_to: Set<Int>, criteria: Criteria) -> List<Slip> {
  var found = List<Slip>(), from = 0
  for back, spell in spells {
    if not spell.is_kept_stay(criteria) { continue }

    stood = spells[from..back].find_where(
      each => each.is_anchor(criteria) and is_near(each.point, spell.point, criteria.steady)
    )
    if stood is some(offset) {
      slip = Slip { left: from + offset, back }
      if slip.has_carrying(carried_to) and is_ignored_and_brief(slip, spells, criteria) {
        found.push(slip)
      }
    }

    from = back
  }

  found
}

// Whether a stretch touches a fix in it, and it's never outside the radius for over `max_gap`.
fn is_ignored_and_brief(slip: Slip, spells: [Spell], criteria: Criteria) -> Bool {
  (left, later) = (spells[slip.left], spells[slip.left + 1..=slip.back])
  Presence(left.point, left.end, :as_logged).lasts_through(later, criteria)
    and later.any(spell => spell.is_fixed() and (spell.is_ignored or spell.stands_for_a_stay))
}

// For each visit, the index of the one that it goes on from, through any number of returns. That's
// its own index if it's no return.
//
// A false fix from beyond the radius still ends a visit if it's ignored, since it may have been at
// some other spot, which a note made there has to name. But it mustn't cost a marker the fixes that
// come after it.
pub fn origins(found: [Visit], spells: [Spell], criteria: Criteria) -> List<Int> {
  claim result.size == found.size and every at, origin in result { 0 <= origin <= at }

  // Without a stretch, no visit is a return.
  claim if are_untouched(spells) and every visit in found { are_untouched(visit.spells) } {
    every at, origin in result { origin == at }
  }

  // A return is never to some other place.
  claim every at, origin in result {
    origin == at or any earlier in 0..at {
      result[earlier] == origin and is_back(found[at], found[earlier], criteria)
    }
  }

  var all = List<Int>(), latest: Int? = none
  for at, visit in found {
    invariant every done, origin in all { 0 <= origin <= done and all[origin] == origin }

    if latest is some(before) and is_return(found, all[before], before, at, spells, criteria) {
      all.push(all[before])
    } else {
      all.push(at)
    }

    if visit.spells.any(spell => spell.is_kept_stay(criteria)) { latest = at }
  }

  all
}

// Whether a fix stood in each visit, outside any stretch, with the two within the radius. No fix
// was carried to the later visit.
spec fn is_back(later: Visit, earlier: Visit, criteria: Criteria) -> Bool {
  any a in earlier.spells {
    any b in later.spells {
      a.is_anchor(criteria)
        and not a.is_ignored
        and b.is_anchor(criteria)
        and not b.is_ignored
        and are_near(a.point, b.point, criteria.radius)
        and not later.was_carried_to
    }
  }
}

// Whether it's an anchor that's ignored, or that only stands for a stay. It shows where the pole
// was, and so can end a visit, but it gives no marker a fix.
fn is_spoilt_by_stretch(spell: Spell, criteria: Criteria) -> Bool {
  spell.is_anchor(criteria) and not spell.is_kept_stay(criteria)
}

// Whether visit `at` goes on from `before`, which goes on from `origin`.
fn is_return(
  found: [Visit],
  origin: Int,
  before: Int,
  at: Int,
  spells: [Spell],
  criteria: Criteria,
) -> Bool {
  require 0 <= origin <= before < at < found.size
  claim if result {
    is_back(found[at], found[before], criteria) or is_back(found[at], found[origin], criteria)
  }

  claim if origin == before and are_untouched(spells) and are_untouched(found[before].spells) {
    not result
  }

  back = found[at].spells.first_where(spell => spell.is_kept_stay(criteria)) else return false
  left = found[before].spells.last_where(spell => spell.is_kept_stay(criteria)) else return false
  first = found[origin].spells.first_where(spell => spell.is_kept_stay(criteria)) else return false

  since = spells_after(left, spells, until: back)
  pole = Presence(first.point, left.end, :where_the_pole_stood)
  if not pole.lasts_through(since, criteria) { return false }
  if found[before + 1..=at].any(visit => visit.was_carried_to) { return false }

  // A spoilt stay can also end a visit by shifting the point that its radius is measured from.
  may_be_off_centre =
    before != origin or found[before].spells.any(spell => is_spoilt_by_stretch(spell, criteria))
  (may_be_off_centre or since.any(spell => is_spoilt_by_stretch(spell, criteria)))
    and is_near(first.point, back.point, criteria.radius)
}

// This includes `until`.
fn spells_after(left: Spell, spells: [Spell], until: Spell) -> [Spell] {
  claim if are_untouched(spells) { are_untouched(result) }

  after = spells[spells.partition_point(spell => spell.first <= left.first)..]
  after[..after.partition_point(spell => spell.first <= until.first)]
}
