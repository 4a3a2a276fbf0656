// Marks the spells of an ignored slip, in which the pole leaves a spot and then is back on it.
//
// A slip neither ends the visit that it falls in, nor is the start of a carrying. But it may really
// have been a walk to another pin. So if a fix was carried on it, it's set aside as a stop of its
// own, where a note gets none of the fixes on either side.
import ../criteria { Criteria }
import ../geometry { is_near, is_nearer }
import ../spells { Spell }

// The indexes of the spell at which the pole stood, and of the one at which it was back.
pub data Slip { left: Size, back: Size }

// Whether these are the same spells but for their marks, and no kept stay is part of a slip.
pub spec fn are_only_marked(marked: [Spell], spells: [Spell], criteria: Criteria) -> Bool {
  marked.size == spells.size and every at, spell in marked {
    spell == Spell { ..spells[at], stands_for_a_stay: spell.stands_for_a_stay, slip: spell.slip }
      and (spell.slip is none or not spells[at].is_kept_stay(criteria))
  }
}

pub fn Slip.has_carrying(self, carried_to: Set<Int>) -> Bool {
  for at in @left + 1..=@back {
    if carried_to.has(at) { return true }
  }

  false
}

// The index of its last spell that's away. That's the last fixed one off the spot, or one without a
// fix that follows it, and is ignored or nearer to it than to the spot.
fn Slip.last(self, spells: [Spell], criteria: Criteria) -> Int {
  spot = spells[@left].point
  offset = spells[@left..=@back].find_last_where(
    spell => spell.is_fixed() and not is_near(spot, spell.point, criteria.steady)
  ) else return @left

  off = @left + offset
  var last = off
  for at in off + 1..@back {
    spell = spells[at]
    if spell.is_fixed() { break }
    if spell.is_ignored or is_nearer(spell.point, spells[off].point, than: spot) { last = at }
  }

  last
}

pub fn mark(
  spells: [Spell],
  slips: [Slip],
  carried_to: Set<Int>,
  criteria: Criteria,
) -> List<Spell> {
  claim are_only_marked(result, spells, criteria)

  var marked = copy spells
  for slip in slips {
    (spot, last) = (spells[slip.left].point, slip.last(spells, criteria))
    has_carrying = slip.has_carrying(carried_to)
    var is_aside = false
    for at in slip.left + 1..=slip.back {
      spell = spells[at]
      is_stay = spell.is_anchor(criteria)
      if spell.is_kept_stay(criteria) or (at > last and not is_stay) { continue }

      is_on_spot = is_near(spot, spell.point, criteria.steady)

      // It's set aside from where a fix arrives, or from its stay if only the way back was logged.
      if carried_to.has(at) or (is_stay and has_carrying) { is_aside = true }

      // The last spell can take in the first readings with which the pole is back.
      ends_on_spot = spell.is_fixed() and is_near(spot, spell.last_point, criteria.steady)
      if (is_on_spot and (is_stay or carried_to.has(at))) or (at == last and ends_on_spot) {
        is_aside = false
      }

      marked[at].slip = if is_aside or spell.is_aside() { :aside } else { :within_visit }
    }
  }

  marked
}
