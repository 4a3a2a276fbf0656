// Marks the spells of an ignored slip, in which the pole leaves a spot and then is back on it.
//
// A slip neither ends the visit that it falls in, nor is the start of a carrying. But it may really
// have been a walk to another pin. So if a fix was carried on it, it's set aside as a stop of its
// own, where a note gets none of the fixes on either side.
import ../criteria { Criteria }
import ../geometry { is_near, is_nearer }
import ../spells { Spell }

// The indexes of the spell at which the pole stood, and of the one at which it was back.
pub data Slip { left: Size, back: Size }

// Whether these are the same spells but for their marks, and no kept stay is part of a slip.
pub spec fn are_only_marked(marked: [Spell], spells: [Spell], criteria: Criteria) -> Bool {
  marked.size == spells.size and every at, spell in marked {
    spell == Spell { ..spells[at], stands_for_a_stay: spell.stands_for_a_stay, slip: spell.slip }
      and (spell.slip is none or not spells[at].is_kept_stay(criteria))
  }
}

pub fn Slip.has_carrying(self, carried_to: Set<Int>) -> Bool {
  for at in @left + 1..=@back {
    if carried_to.has(at) { return true }
  }

  false
}

// The index of its last spell that's away. That's the last fixed one off the spot, or one without a
// fix that follows it, and is ignored or nearer to it than to the spot.
fn Slip.last_away(self, spells: [Spell], criteria: Criteria) -> Int {
  spot = spells[@left].point
  offset = spells[@left..=@back].find_last_where(
    spell => spell.is_fixed() and not is_near(spot, spell.point, criteria.steady)
  ) else return @left

  off = @left + offset
  var last = off
  for at in off + 1..@back {
    spell = spells[at]
    if spell.is_fixed() { break }
    if spell.is_ignored or is_nearer(spell.point, spells[off].point, than: spot) { last = at }
  }

  last
}

// `carried_to` has the indexes of the spells at which a carried fix came to rest.
pub fn mark(
  spells: [Spell],
  slips: [Slip],
  carried_to: Set<Int>,
  criteria: Criteria,
) -> List<Spell> {
  claim are_only_marked(result, spells, criteria)

  var marked = copy spells
  for slip in slips {
    (spot, last_away) = (spells[slip.left].point, slip.last_away(spells, criteria))
    has_carrying = slip.has_carrying(carried_to)
    var is_aside = false
    for at in slip.left + 1..=slip.back {
      spell = spells[at]
      is_anchor = spell.is_anchor(criteria)
      is_in_slip = (at <= last_away or is_anchor) and not spell.is_kept_stay(criteria)
      if not is_in_slip { continue }

      // If only the way back was logged, it's the stay that shows where the fix came to rest.
      has_arrived = carried_to.has(at) or (is_anchor and has_carrying)
      rests_on_spot =
        (is_anchor or carried_to.has(at)) and is_near(spot, spell.point, criteria.steady)

      // The last spell can take in the first readings with which the pole is back.
      ends_on_spot =
        at == last_away and spell.is_fixed() and is_near(spot, spell.last_point, criteria.steady)

      // It's set aside from when it arrives somewhere else until it's back.
      is_back = rests_on_spot or ends_on_spot
      is_aside = (is_aside or has_arrived) and not is_back
      marked[at].slip = if is_aside or spell.is_aside() { :aside } else { :within_visit }
    }
  }

  marked
}
