// What stays true as spells are gathered into visits.
part of visits

spec fn is_rising(indexes: [Int]) -> Bool {
  every later in 0..indexes.size {
    every earlier in 0..later { indexes[earlier] < indexes[later] }
  }
}

// Whether just the spells of these visits are marked as taken.
spec fn is_record_of(is_taken: [Bool], visits: [Visit], spells: [Spell]) -> Bool {
  is_taken.size == spells.size and every at, spell in spells {
    is_taken[at] == any visit in visits { visit.spells.has(spell) }
  }
}

// Whether every anchor that comes before a taken spell is taken too.
spec fn has_no_anchor_left_behind(is_taken: [Bool], spells: [Spell], criteria: Criteria) -> Bool {
  is_taken.size == spells.size and every later in 0..spells.size {
    every earlier in 0..later {
      if is_taken[later] and spells[earlier].is_anchor(criteria) { is_taken[earlier] }
    }
  }
}

// Whether the visit reaches over none of the other's spells. It may lie between two of them.
spec fn keeps_out_of(visit: Visit, other: Visit) -> Bool {
  every spell in other.spells { not reaches_over(visit, spell) }
}

// Whether each visit keeps out of those before it.
spec fn are_nested(visits: [Visit]) -> Bool {
  every later in 0..visits.size {
    every earlier in 0..later { keeps_out_of(visits[later], visits[earlier]) }
  }
}

proof fn keeps_out_of_taken(
  visit: Visit,
  others: [Visit],
  is_taken: [Bool],
  spells: [Spell],
  criteria: Criteria,
) {
  require is_record_of(is_taken, others, spells)
  require every other in others { is_one_stop(other, spells, criteria) }
  require every at, spell in spells { not (is_taken[at] and reaches_over(visit, spell)) }
  claim every other in others { keeps_out_of(visit, other) }
}

// A visit that lies inside another was gathered after it, and starts no earlier. If they start at
// one time, the sort leaves them in that order.
proof fn sorting_keeps_nesting(
  sorted: [Visit],
  gathered: [Visit],
  spells: [Spell],
  criteria: Criteria,
) {
  require are_in_order(spells), are_nested(gathered)
  require every visit in gathered { is_one_stop(visit, spells, criteria) }
  require keeps_ties(sorted, gathered, (a, b) => a.start() < b.start())
  require every later in 0..sorted.size {
    every earlier in 0..later { sorted[earlier].start() <= sorted[later].start() }
  }

  claim are_nested(sorted)

  prove every later in 0..sorted.size {
    every earlier in 0..later { keeps_out_of(sorted[later], sorted[earlier]) }
  } by {
    tied_items_kept_order(sorted, gathered, earlier, later, (a, b) => a.start() < b.start())
    later_start_keeps_out(sorted[later], sorted[earlier], spells, criteria)
  }
}

proof fn later_start_keeps_out(visit: Visit, other: Visit, spells: [Spell], criteria: Criteria) {
  require are_in_order(spells),
    is_one_stop(visit, spells, criteria),
    is_one_stop(other, spells, criteria)
  claim if other.start() < visit.start() and keeps_out_of(other, visit) {
    keeps_out_of(visit, other)
  }
}

proof fn own_visit_is_innermost(visits: [Visit], spells: [Spell], criteria: Criteria) {
  require are_in_order(spells), are_nested(visits)
  require every visit in visits { is_one_stop(visit, spells, criteria) }
  claim every at, visit in visits {
    every spell in visit.spells { is_innermost(spell, at, visits) }
  }
}
