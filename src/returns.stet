// Finds the visits that only an ignored stay parts, though no fix was carried between them.
//
// A false fix from beyond the radius still ends a visit if it's ignored, since it may have been at
// some other spot, which a note made there has to name. But it mustn't cost a marker the fixes that
// come after it.
import ./criteria { Criteria }
import ./geometry { are_near, is_near }
import ./presence { Presence }
import ./spells { Spell, are_untouched }
import ./visits { Visit }

// For each visit, the index of the one that it goes on from, through any number of returns. That's
// its own index if it's no return.
pub fn origins(found: [Visit], spells: [Spell], criteria: Criteria) -> List<Int> {
  claim result.size == found.size and every at, origin in result { 0 <= origin <= at }

  // Without a stretch, no visit is a return.
  claim if are_untouched(spells) and every visit in found { are_untouched(visit.spells) } {
    every at, origin in result { origin == at }
  }

  // A return is never to some other place.
  claim every at, origin in result {
    origin == at or any earlier in 0..at {
      result[earlier] == origin and is_back(found[at], found[earlier], criteria)
    }
  }

  var all = List<Int>(), latest: Int? = none
  for at, visit in found {
    invariant all.size == at and if latest is some(before) { 0 <= before < at }
    invariant every done, origin in all { 0 <= origin <= done and all[origin] == origin }

    if latest is some(before) and is_return(found, all[before], before, at, spells, criteria) {
      all.push(all[before])
    } else {
      all.push(at)
    }

    if visit.spells.any(spell => spell.is_kept_stay(criteria)) { latest = at }
  }

  all
}

// Whether a fix stood in each visit, outside any stretch, with the two within the radius. No fix
// was carried to the later visit.
spec fn is_back(later: Visit, earlier: Visit, criteria: Criteria) -> Bool {
  any a in earlier.spells {
    any b in later.spells {
      a.is_anchor(criteria)
        and not a.is_ignored
        and b.is_anchor(criteria)
        and not b.is_ignored
        and are_near(a.point, b.point, criteria.radius)
        and not later.was_carried_to
    }
  }
}

// Whether it's an anchor that's ignored, or that only stands for a stay. It shows where the pole
// was, and so can end a visit, but it gives no marker a fix.
fn is_spoilt_by_stretch(spell: Spell, criteria: Criteria) -> Bool {
  spell.is_anchor(criteria) and not spell.is_kept_stay(criteria)
}

// Whether visit `at` goes on from `before`, which goes on from `origin`.
fn is_return(
  found: [Visit],
  origin: Int,
  before: Int,
  at: Int,
  spells: [Spell],
  criteria: Criteria,
) -> Bool {
  require 0 <= origin <= before < at < found.size
  claim if result {
    is_back(found[at], found[before], criteria) or is_back(found[at], found[origin], criteria)
  }

  claim if origin == before and are_untouched(spells) and are_untouched(found[before].spells) {
    not result
  }

  back = found[at].spells.first_where(spell => spell.is_kept_stay(criteria)) else return false
  left = found[before].spells.last_where(spell => spell.is_kept_stay(criteria)) else return false
  first = found[origin].spells.first_where(spell => spell.is_kept_stay(criteria)) else return false

  since = spells_after(left, spells, until: back)
  pole = Presence(first.point, left.end, :where_the_pole_stood)
  if not pole.lasts_through(since, criteria) { return false }
  if found[before + 1..=at].any(visit => visit.was_carried_to) { return false }

  // A spoilt stay can also end a visit by shifting the point that its radius is measured from.
  may_be_off_centre =
    before != origin or found[before].spells.any(spell => is_spoilt_by_stretch(spell, criteria))
  (may_be_off_centre or since.any(spell => is_spoilt_by_stretch(spell, criteria)))
    and is_near(first.point, back.point, criteria.radius)
}

// This includes `until`.
fn spells_after(left: Spell, spells: [Spell], until: Spell) -> [Spell] {
  claim if are_untouched(spells) { are_untouched(result) }

  after = spells[spells.partition_point(spell => spell.first <= left.first)..]
  after[..after.partition_point(spell => spell.first <= until.first)]
}
