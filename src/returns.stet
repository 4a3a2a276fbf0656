// Finds the visits that only an ignored stay parts, as when the pole slips and is put back.
//
// Such a stay still ends a visit, since it may have been at some other spot, which a note made
// there has to name. But it mustn't cost a marker the fixes that are taken once the pole is back.
import ./criteria { Criteria }
import ./geometry { is_near }
import ./spells { Spell }
import ./visits { Visit }

// For each visit, the index of the one that it goes on from, through any number of returns. That's
// its own index if it's no return. Visits with one origin share their notes.
pub fn origins(found: [Visit], spells: [Spell], criteria: Criteria) -> List<Int> {
  var all = List<Int>(), latest: Int? = none
  for at, visit in found {
    if latest is some(before) and is_return(found, all[before], before, at, spells, criteria) {
      all.push(all[before])
    } else {
      all.push(at)
    }

    if visit.spells.any(spell => is_kept_stay(spell, criteria)) { latest = at }
  }

  all
}

// Whether it's a fixed stay that the stretches have left long enough.
fn is_kept_stay(spell: Spell, criteria: Criteria) -> Bool {
  spell.is_fixed_stay(criteria) and not spell.is_ignored and not spell.stands_for_a_stay
}

fn is_spoilt_stay(spell: Spell, criteria: Criteria) -> Bool {
  spell.is_fixed_stay(criteria) and not is_kept_stay(spell, criteria)
}

// Whether visit `at` goes on from `before`, which goes on from `origin`.
fn is_return(
  found: [Visit],
  origin: Int,
  before: Int,
  at: Int,
  spells: [Spell],
  criteria: Criteria,
) -> Bool {
  back = found[at].spells.first_where(spell => is_kept_stay(spell, criteria)) else return false
  left = found[before].spells.last_where(spell => is_kept_stay(spell, criteria)) else return false
  first = found[origin].spells.first_where(spell => is_kept_stay(spell, criteria)) else return false

  var last_seen = left.end, has_spoilt_stay_between = false
  for spell in spells[spells.partition_point(each => each.first <= left.first)..] {
    if spell.start - last_seen > criteria.max_gap { return false }
    if spell.first >= back.first { break }

    if is_near(first.point, spell.point, criteria.radius) { last_seen = spell.end }
    if is_spoilt_stay(spell, criteria) { has_spoilt_stay_between = true }
  }

  // After a carrying, any spot but the one that was left may be a new one.
  if found[before + 1..=at].any(visit => visit.was_carried_to) {
    return has_spoilt_stay_between and is_near(left.point, back.point, criteria.steady)
  }

  // A spoilt stay can also end a visit by shifting the point that its radius is measured from.
  may_be_off_centre =
    before != origin or found[before].spells.any(spell => is_spoilt_stay(spell, criteria))
  (has_spoilt_stay_between or may_be_off_centre)
    and is_near(first.point, back.point, criteria.radius)
}
