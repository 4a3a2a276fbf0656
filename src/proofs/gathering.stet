// What stays true as spells are gathered into visits.
part of visits

spec fn is_rising(indexes: [Int]) -> Bool {
  every later in 0..indexes.size {
    every earlier in 0..later { indexes[earlier] < indexes[later] }
  }
}

// Whether just the spells of these visits are marked as taken.
spec fn is_record_of(is_taken: [Bool], visits: [Visit], spells: [Spell]) -> Bool {
  is_taken.size == spells.size and every at, spell in spells {
    is_taken[at] == any visit in visits { visit.spells.has(spell) }
  }
}

// Whether every anchor that comes before a taken spell is taken too.
spec fn has_no_anchor_left_behind(is_taken: [Bool], spells: [Spell], criteria: Criteria) -> Bool {
  is_taken.size == spells.size and every later in 0..spells.size {
    every earlier in 0..later {
      if is_taken[later] and spells[earlier].is_anchor(criteria) { is_taken[earlier] }
    }
  }
}
