// Follows a measurement back to the log, and a note to the spell that it was made during.
part of survey

proof fn fixes_are_parted(
  a: Measurement,
  b: Measurement,
  all_spells: [Spell],
  readings: [Reading],
  criteria: Criteria,
) {
  require a.fix != b.fix
  require measurements.comes_from(a, all_spells), measurements.comes_from(b, all_spells)
  require spells.are_in_order(all_spells)
  require every spell in all_spells { spells.is_logged(spell, readings, criteria.min_stay) }
  require spells.change_only_at_fresh_starts(all_spells, readings, criteria.min_loss)
  claim are_two_fixes(a, b, readings, criteria)

  if all_spells.first_where(spell => measurements.speaks_for(spell, a)) is some(x)
      and all_spells.first_where(spell => measurements.speaks_for(spell, b)) is some(y) {
    prove x.last < y.first or y.last < x.first
    prove fixes.is_broken(readings, x.last, y.first, criteria.min_loss)
      or fixes.is_broken(readings, y.last, x.first, criteria.min_loss)
  }
}

proof fn marker_has_separate_fixes(
  marker: Marker,
  stops: [Stop],
  all_spells: [Spell],
  readings: [Reading],
  criteria: Criteria,
) {
  require is_measured_at_own_stops(marker, stops)
  require every stop in stops {
    every spell in stop.visit.spells { all_spells.has(spell) }
  }

  require spells.are_in_order(all_spells)
  require every spell in all_spells { spells.is_logged(spell, readings, criteria.min_stay) }
  require spells.change_only_at_fresh_starts(all_spells, readings, criteria.min_loss)
  claim are_separate_fixes(marker.measurements, readings, criteria)

  spec all = marker.measurements
  prove every each in all { measurements.comes_from(each, all_spells) }
  prove every b in 0..all.size {
    every a in 0..b { are_two_fixes(all[a], all[b], readings, criteria) }
  } by {
    fixes_are_parted(all[a], all[b], all_spells, readings, criteria)
  }
}

// Another visit that was under way would have to reach over the stay, and so share it.
proof fn stay_has_one_visit(
  spell: Spell,
  at: Int,
  found: [Visit],
  all_spells: [Spell],
  criteria: Criteria,
) {
  require 0 <= at < found.size, found[at].spells.has(spell), spell.is_fixed_stay(criteria)
  require spells.are_in_order(all_spells), visits.are_apart(found)
  require every visit in found { visits.is_one_stop(visit, all_spells, criteria) }
  claim is_only_in(spell, at, found)

  prove all_spells.has(spell)
  prove every other, visit in found {
    if other != at { visit.end() <= spell.start or spell.end <= visit.start() }
  } by {
    prove not visit.spells.has(spell)
    prove not visits.reaches_over(visit, spell)
    prove all_spells.has(visit.spells[0]) and all_spells.has(visit.spells[visit.spells.size - 1])
  }
}
