// Finds the ignored slips, in which the pole leaves a spot and then is back on it.
//
// A slip neither ends the visit that it falls in, nor is the start of a carrying. But it may really
// have been a walk to another pin. So if a fix was carried on it, it's set aside as a stop of its
// own, where a note gets none of the fixes on either side.
import ./carrying
import ./criteria { Criteria }
import ./geometry { Point, is_near, is_nearer }
import ./receiver_log { Reading }
import ./spells { Spell, are_in_order }

// The indexes of the spell at which the pole stood, and of the one at which it was back.
data Slip { left: Size, back: Size }

pub fn mark(spells: [Spell], readings: [Reading], criteria: Criteria) -> List<Spell> {
  proved require are_in_order(spells)

  carried_to = carrying.ends(spells, readings, criteria)
  with_marks(spells, find_by_next_stay(spells, carried_to, criteria), carried_to, criteria)
}

// After a carrying, the pole is back if the next stay that's kept is within `steady` of the last.
// Ignored stays since then count too.
fn find_by_next_stay(spells: [Spell], carried_to: Set<Int>, criteria: Criteria) -> List<Slip> {
  var found = List<Slip>(), from = 0
  for back, spell in spells {
    if not spell.is_kept_stay(criteria) { continue }

    stood = spells[from..back].find_where(
      each => each.is_fixed_stay(criteria) and is_near(each.point, spell.point, criteria.steady)
    )
    if stood is some(offset) {
      slip = Slip { left: from + offset, back }
      if slip.has_carrying(carried_to) and slip.is_ignored_and_brief(spells, criteria) {
        found.push(slip)
      }
    }

    from = back
  }

  found
}

fn Slip.has_carrying(self, carried_to: Set<Int>) -> Bool {
  for at in @left + 1..=@back {
    if carried_to.has(at) { return true }
  }

  false
}

// Whether a stretch touches it off the spot, and it's never outside the radius for over `max_gap`.
fn Slip.is_ignored_and_brief(self, spells: [Spell], criteria: Criteria) -> Bool {
  spot = spells[@left].point
  var last_seen = spells[@left].end, is_ignored = false
  for spell in spells[@left + 1..=@back] {
    if spell.start - last_seen > criteria.max_gap { return false }
    if is_near(spot, spell.point, criteria.radius) { last_seen = spell.end }
    if is_off(spell, spot, criteria) and (spell.is_ignored or spell.stands_for_a_stay) {
      is_ignored = true
    }
  }

  is_ignored
}

// The spell in which the pole comes back may have only its last reading on the spot.
fn is_off(spell: Spell, spot: Point, criteria: Criteria) -> Bool {
  spell.is_fixed()
    and not is_near(spot, spell.point, criteria.steady)
    and not is_near(spot, spell.last_point, criteria.steady)
}

// The index of its last spell. That's the last fixed one off the spot, or one without a fix that
// follows it, and is ignored or nearer to it than to the spot.
fn Slip.last(self, spells: [Spell], criteria: Criteria) -> Size {
  spot = spells[@left].point
  off = spells[..=@back].find_last_where(spell => is_off(spell, spot, criteria))
    else panic("a slip leaves the spot")

  var last = off
  for at in off + 1..@back {
    spell = spells[at]
    if spell.is_fixed() { break }
    if spell.is_ignored or is_nearer(spell.point, spells[off].point, than: spot) { last = at }
  }

  last
}

fn with_marks(
  spells: [Spell],
  slips: [Slip],
  carried_to: Set<Int>,
  criteria: Criteria,
) -> List<Spell> {
  var marked = copy spells
  for slip in slips {
    spot = spells[slip.left].point
    var is_aside = false
    for at in slip.left + 1..=slip.last(spells, criteria) {
      spell = spells[at]
      is_away = is_off(spell, spot, criteria)
      if spell.is_fixed_stay(criteria) and not is_away {
        is_aside = false
        continue
      }

      if carried_to.has(at) { is_aside = is_away }
      marked[at].slip = if is_aside { :aside } else { :within_visit }
    }
  }

  marked
}
