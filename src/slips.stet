// Finds the ignored slips, in which the pole leaves a spot and then is back on it.
//
// A slip neither ends the visit that it falls in, nor is the start of a carrying. But it may really
// have been a walk to another pin. So if a fix was carried on it, it's set aside as a stop of its
// own, where a note gets none of the fixes on either side.
import ./carrying
import ./criteria { Criteria }
import ./geometry { is_near, is_nearer }
import ./presence { Presence }
import ./receiver_log { Reading }
import ./spells { Spell, are_in_order }

// The indexes of the spell at which the pole stood, and of the one at which it was back.
data Slip { left: Size, back: Size }

pub fn mark(spells: [Spell], readings: [Reading], criteria: Criteria) -> List<Spell> {
  proved require are_in_order(spells)
  claim are_only_marked(result, spells, criteria)

  seen_back = find_by_same_fix(spells, criteria)
  stood = with_stays(spells, seen_back, criteria)
  marked = with_marks(stood, seen_back, carrying.ends(stood, readings, criteria), criteria)

  // Any carrying that's left may be a slip whose own fix doesn't show that the pole came back.
  carried_to = carrying.ends(marked, readings, criteria)
  with_marks(marked, find_by_next_stay(marked, carried_to, criteria), carried_to, criteria)
}

// A stretch can leave a stay in pieces that are all too short. The pole stood there all the same,
// and without a stay, a note that was made there could go to the stop that the fix was carried
// from.
pub fn keep_stays(pieces: [Spell], undivided: [Spell], criteria: Criteria) -> List<Spell> {
  claim result.size == pieces.size and every at, spell in result {
    spell == Spell { ..pieces[at], stands_for_a_stay: spell.stands_for_a_stay }
  }

  var kept = copy pieces
  for whole in undivided {
    if not whole.is_stay(criteria) { continue }

    from = pieces.partition_point(piece => piece.last < whole.first)
    to = pieces.partition_point(piece => piece.first <= whole.last)

    // A flicker is a piece too, and mustn't be the one that's chosen.
    longest = pieces[from..to].find_max_by(
      piece => (piece.is_fixed() == whole.is_fixed(), piece.duration())
    ) else panic("every position is in one of the pieces")
    if not pieces[from + longest].is_stay(criteria) {
      kept[from + longest].stands_for_a_stay = true
    }
  }

  kept
}

// Whether these are the same spells but for their marks, and no kept stay is part of a slip.
spec fn are_only_marked(marked: [Spell], spells: [Spell], criteria: Criteria) -> Bool {
  marked.size == spells.size and every at, spell in marked {
    spell == Spell { ..spells[at], stands_for_a_stay: spell.stands_for_a_stay, slip: spell.slip }
      and (spell.slip is none or not spells[at].is_kept_stay(criteria))
  }
}

// The pole is back if a fix is last seen, or next has a kept stay, within `steady` of where it
// stood.
fn find_by_same_fix(spells: [Spell], criteria: Criteria) -> List<Slip> {
  // `from` is the fix's first spell, or its latest kept stay.
  var found = List<Slip>(), from = 0
  for back, spell in spells {
    if not spell.is_fixed() { continue }
    if not spells[from].is_fixed() or spells[from].fix != spell.fix { from = back }

    is_kept = spell.is_kept_stay(criteria)
    is_last = spells[back + 1..].first_where(next => next.is_fixed())?.fix != spell.fix
    if not is_kept and not is_last { continue }

    end = if is_kept { spell.point } else { spell.last_point }
    for left in from..back {
      if not is_near(spells[left].point, end, criteria.steady) { continue }
      if left != from and not is_standing(spells[left], criteria) { continue }

      slip = Slip { left, back }
      if slip.is_ignored_and_brief(spells, criteria) { found.push(slip) }
      break
    }

    from = back
  }

  found
}

// A single reading, or a short spell that's ignored, may be a step on the way out.
fn is_standing(spell: Spell, criteria: Criteria) -> Bool {
  spell.is_fixed() and (spell.is_stay(criteria) or (spell.readings > 1 and not spell.is_ignored))
}

// But for its slip, the fix would have stood on the spot throughout. Without that stay, a note that
// was made there could go to the stop that the fix was carried from.
fn with_stays(spells: [Spell], slips: [Slip], criteria: Criteria) -> List<Spell> {
  claim are_only_marked(result, spells, criteria)

  var stood = copy spells
  for slip in slips {
    left = spells[slip.left]
    is_long = spells[slip.back].end - left.start >= criteria.min_stay
      or spells[slip.left..=slip.back].any(spell => spell.is_anchor(criteria))
    if is_long and not left.is_stay(criteria) { stood[slip.left].stands_for_a_stay = true }
  }

  stood
}

// After a carrying, the pole is back if the next stay that's kept is within `steady` of the last.
// Ignored stays since then count too.
fn find_by_next_stay(spells: [Spell], carried_to: Set<Int>, criteria: Criteria) -> List<Slip> {
  var found = List<Slip>(), from = 0
  for back, spell in spells {
    if not spell.is_kept_stay(criteria) { continue }

    stood = spells[from..back].find_where(
      each => each.is_anchor(criteria) and is_near(each.point, spell.point, criteria.steady)
    )
    if stood is some(offset) {
      slip = Slip { left: from + offset, back }
      if slip.has_carrying(carried_to) and slip.is_ignored_and_brief(spells, criteria) {
        found.push(slip)
      }
    }

    from = back
  }

  found
}

fn Slip.has_carrying(self, carried_to: Set<Int>) -> Bool {
  for at in @left + 1..=@back {
    if carried_to.has(at) { return true }
  }

  false
}

// Whether a stretch touches a fix in it, and it's never outside the radius for over `max_gap`.
fn Slip.is_ignored_and_brief(self, spells: [Spell], criteria: Criteria) -> Bool {
  (left, later) = (spells[@left], spells[@left + 1..=@back])
  Presence(left.point, left.end, :as_logged).lasts_through(later, criteria)
    and later.any(spell => spell.is_fixed() and (spell.is_ignored or spell.stands_for_a_stay))
}

// The index of its last spell that's away. That's the last fixed one off the spot, or one without a
// fix that follows it, and is ignored or nearer to it than to the spot.
fn Slip.last(self, spells: [Spell], criteria: Criteria) -> Int {
  spot = spells[@left].point
  offset = spells[@left..=@back].find_last_where(
    spell => spell.is_fixed() and not is_near(spot, spell.point, criteria.steady)
  ) else return @left

  off = @left + offset
  var last = off
  for at in off + 1..@back {
    spell = spells[at]
    if spell.is_fixed() { break }
    if spell.is_ignored or is_nearer(spell.point, spells[off].point, than: spot) { last = at }
  }

  last
}

fn with_marks(
  spells: [Spell],
  slips: [Slip],
  carried_to: Set<Int>,
  criteria: Criteria,
) -> List<Spell> {
  claim are_only_marked(result, spells, criteria)

  var marked = copy spells
  for slip in slips {
    (spot, last) = (spells[slip.left].point, slip.last(spells, criteria))
    has_carrying = slip.has_carrying(carried_to)
    var is_aside = false
    for at in slip.left + 1..=slip.back {
      spell = spells[at]
      is_stay = spell.is_anchor(criteria)
      if spell.is_kept_stay(criteria) or (at > last and not is_stay) { continue }

      is_on_spot = is_near(spot, spell.point, criteria.steady)

      // It's set aside from where a fix arrives, or from its stay if only the way back was logged.
      if carried_to.has(at) or (is_stay and has_carrying) { is_aside = true }

      // The last spell can take in the first readings with which the pole is back.
      ends_on_spot = spell.is_fixed() and is_near(spot, spell.last_point, criteria.steady)
      if (is_on_spot and (is_stay or carried_to.has(at))) or (at == last and ends_on_spot) {
        is_aside = false
      }

      marked[at].slip = if is_aside or spell.is_aside() { :aside } else { :within_visit }
    }
  }

  marked
}
