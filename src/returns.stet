// Finds the visits that only an ignored stay parts, as when the pole slips and is put back.
//
// Such a stay still ends a visit, since it may have been at some other spot, which a note made
// there has to name. But it mustn't cost a marker the fixes that are taken once the pole is back.
import ./criteria { Criteria }
import ./geometry { is_near }
import ./spells { Spell }
import ./visits { Visit }

// For each visit, the index of the one that it goes on from, through any number of returns. That's
// its own index if it's no return. Visits with one origin share their notes.
pub fn origins(found: [Visit], spells: [Spell], criteria: Criteria) -> List<Int> {
  var all = List<Int>(), latest: Int? = none
  for at, visit in found {
    if latest is some(before) and is_return(found, before, at, spells, criteria) {
      all.push(all[before])
    } else {
      all.push(at)
    }

    if visit.spells.any(spell => is_kept_stay(spell, criteria)) { latest = at }
  }

  all
}

// Whether it's a fixed stay that the stretches have left long enough.
fn is_kept_stay(spell: Spell, criteria: Criteria) -> Bool {
  spell.is_fixed_stay(criteria) and not spell.is_ignored and not spell.stands_for_a_stay
}

fn is_return(found: [Visit], before: Int, at: Int, spells: [Spell], criteria: Criteria) -> Bool {
  left = found[before].spells.last_where(spell => is_kept_stay(spell, criteria)) else return false
  back = found[at].spells.first_where(spell => is_kept_stay(spell, criteria)) else return false

  // After a carrying, any other spot may be a new one. Otherwise it may be a false fix, as usual.
  is_back = if found[before + 1..=at].any(visit => visit.was_carried_to) {
    is_near(left.point, back.point, criteria.steady)
  } else {
    is_near(found[before].centre, back.point, criteria.radius)
  }

  if not is_back { return false }

  var last_seen = left.end, was_parted_by_a_stretch = false
  for spell in spells[spells.partition_point(each => each.first <= left.first)..] {
    if spell.start - last_seen > criteria.max_gap { return false }
    if spell.first >= back.first { break }

    if is_near(found[before].centre, spell.point, criteria.radius) { last_seen = spell.end }
    if spell.is_fixed_stay(criteria) and not is_kept_stay(spell, criteria) {
      was_parted_by_a_stretch = true
    }
  }

  was_parted_by_a_stretch
}
