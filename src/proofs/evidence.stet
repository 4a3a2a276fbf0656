// Follows a measurement back to the log, and a marker back to the notes.
part of survey

// The measurements have different fix numbers, so they come from different spells, and the number
// only changes from one spell to another at a fresh start.
proof fn markers_have_separate_fixes(
  markers: [Marker],
  stops: [Stop],
  all_spells: [Spell],
  readings: [Reading],
  criteria: Criteria,
) {
  require every marker in markers { is_measured_at_own_stops(marker, stops) }
  require every stop in stops {
    every spell in stop.visit.spells { all_spells.has(spell) }
  }

  require spells.are_in_order(all_spells)
  require every spell in all_spells { spells.is_logged(spell, readings, criteria.min_stay) }
  require spells.change_only_at_fresh_starts(all_spells, readings, criteria.min_loss)
  claim every marker in markers { are_separate_fixes(marker.measurements, readings, criteria) }
}

spec fn are_names_in(names: [Text], notes: [Note]) -> Bool {
  names.all_distinct(name => name)
    and every note in notes { names.has(note.marker) }
    and every name in names {
      any note in notes { name == note.marker }
    }
}

proof fn markers_are_noted(markers: [Marker], names: [Text], notes: [Note]) {
  require are_names_in(names, notes)
  require markers.size == names.size and every at, marker in markers { marker.name == names[at] }
  claim are_those_noted(markers, notes)
}
