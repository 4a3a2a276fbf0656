// Names the fixes that make up a majority.
part of holds

proof fn majority_is_shown(
  accepted: [Measurement],
  all: List<Measurement>,
  majority: List<Measurement>,
  spells: [Spell],
  tolerance: Tolerance,
) {
  require measurements.counts_every_fix(all, spells), 2 * majority.size > all.size
  require consensus.are_independent(majority), consensus.all_agree(majority, tolerance)
  require every each in majority { measurements.comes_from(each, spells) }
  require every each in accepted {
    any other in majority { other.fix == each.fix }
  }

  claim are_in_majority(accepted, spells, tolerance)
}
