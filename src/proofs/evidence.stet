// Follows a measurement back to the log, and a note to the spell that it was made during.
part of survey

// The measurements have different fix numbers, so they come from different spells, and the number
// only changes from one spell to another at a fresh start.
proof fn marker_has_separate_fixes(
  marker: Marker,
  stops: [Stop],
  all_spells: [Spell],
  readings: [Reading],
  criteria: Criteria,
) {
  require is_measured_at_own_stops(marker, stops)
  require every stop in stops {
    every spell in stop.visit.spells { all_spells.has(spell) }
  }

  require spells.are_in_order(all_spells)
  require every spell in all_spells { spells.is_logged(spell, readings, criteria.min_stay) }
  require spells.change_only_at_fresh_starts(all_spells, readings, criteria.min_loss)
  claim are_separate_fixes(marker.measurements, readings, criteria)
}

// Another visit that was under way would have to reach over the stay, and so share it.
proof fn stay_has_one_visit(
  spell: Spell,
  at: Int,
  found: [Visit],
  all_spells: [Spell],
  criteria: Criteria,
) {
  require 0 <= at < found.size, found[at].spells.has(spell), spell.is_anchor(criteria)
  require spells.are_in_order(all_spells), visits.are_apart(found)
  require every visit in found { visits.is_one_stop(visit, all_spells, criteria) }
  claim is_only_in(spell, at, found)
}
