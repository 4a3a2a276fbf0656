// Keeps the stays that a stretch or a slip left in pieces that are all too short.
//
// The pole stood there all the same. Without a stay there would be no stop, and a note that was
// made there could go to the one that the fix was carried from. So one piece stands for the stay.
import ../criteria { Criteria }
import ../spells { Spell }
import ./slips { Slip }

// `chosen` has the indexes of the spells that are to count as stays.
pub fn keep(take spells: List<Spell>, chosen: [Int], criteria: Criteria) -> List<Spell> {
  claim result.size == (old spells).size and every at, spell in result {
    spell == Spell { ..(old spells)[at], stands_for_a_stay: spell.stands_for_a_stay }
  }

  for at in chosen {
    if not spells[at].is_stay(criteria) { spells[at].stands_for_a_stay = true }
  }

  spells
}

// For each stay that the log has without its stretches, the index of its longest piece.
pub fn under_stretches(pieces: [Spell], undivided: [Spell], criteria: Criteria) -> List<Int> {
  var chosen = List<Int>()
  for whole in undivided {
    if not whole.is_stay(criteria) { continue }

    from = pieces.partition_point(piece => piece.last < whole.first)
    to = pieces.partition_point(piece => piece.first <= whole.last)

    // A flicker is a piece too, and mustn't be the one that's chosen.
    longest = pieces[from..to].find_max_by(
      piece => (piece.is_fixed() == whole.is_fixed(), piece.duration())
    ) else panic("every position is in one of the pieces")
    chosen.push(from + longest)
  }

  chosen
}

// The indexes of the spells at which a fix would have stayed, but for its slip.
pub fn before_slips(spells: [Spell], slips: [Slip], criteria: Criteria) -> List<Int> {
  slips
    .filter(slip => would_be_a_stay(spells[slip.left..=slip.back], criteria))
    .map(slip => Int(slip.left))
}

fn would_be_a_stay(spells: [Spell], criteria: Criteria) -> Bool {
  spells[spells.size - 1].end - spells[0].start >= criteria.min_stay
    or spells.any(spell => spell.is_anchor(criteria))
}
