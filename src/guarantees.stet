// Spells out the claims of `run`, in their order there.
part of survey

// Each step's answer is what the next one is given, from the log to the stops. Without a stretch,
// each stop has just the names of its own notes. A note that's made while waiting names the stop at
// which the wait ended.
spec fn are_named_by_notes(
  stops: [Stop],
  readings: [Reading],
  notes: [Note],
  criteria: Criteria,
  ignored: [Stretch],
) -> Bool {
  require is_in_order(readings)

  all_spells = cutting.find(readings, criteria, ignored)
  all_visits = visits.find(all_spells, readings, criteria)
  matches = matching.match_all(notes, all_visits, readings, criteria)
  origins = returns.origins(all_visits, all_spells, criteria)
  are_named(stops, all_visits, notes, matches, origins)
    and (not ignored.is_empty() or have_only_own_names(stops, notes, matches))
    and every note in notes {
      every at, stop in stops {
        if waits_for(note, at, all_visits, readings, criteria) { stop.names.has(note.marker) }
      }
    }
}

spec fn have_only_own_names(stops: [Stop], notes: [Note], matches: [Int?]) -> Bool {
  every at, stop in stops {
    every name in stop.names {
      any index, note in notes {
        matches.size == notes.size and matches[index] == at and note.marker == name
      }
    }
  }
}

// A note that's made while a fix stands names that fix's stop, even in an ignored slip.
spec fn has_notes_of_fixed_stays(stop: Stop, notes: [Note], criteria: Criteria) -> Bool {
  every note in notes {
    every spell in stop.visit.spells {
      if spell.is_fixed_stay(criteria) and is_during(note, spell) { stop.names.has(note.marker) }
    }
  }
}

// No ignored position is in a spell that can be measured, or weighed against a marker.
spec fn uses_nothing_ignored(
  stop: Stop,
  readings: [Reading],
  criteria: Criteria,
  ignored: [Stretch],
) -> Bool {
  every spell in stop.visit.spells {
    if spell.is_usable() {
      spells.is_logged(spell, readings, criteria.min_stay)
        and spells.is_clear_of(spell, ignored, readings)
    }
  }
}

// The stop of a slip that's set aside has no fix to give a marker.
spec fn has_no_fix_if_aside(stop: Stop) -> Bool {
  every a in stop.visit.spells {
    every b in stop.visit.spells { not (a.is_aside() and b.is_usable()) }
  }
}

// The markers are those in the notes, once each.
spec fn are_those_noted(markers: [Marker], notes: [Note]) -> Bool {
  markers.all_distinct(marker => marker.name)
    and every note in notes {
      any marker in markers { marker.name == note.marker }
    }
    and every marker in markers {
      any note in notes { marker.name == note.marker }
    }
}

// But for any hold, the verdict is that of the fixes at the marker's own stops.
spec fn is_judged_by_own_fixes(marker: Marker, stops: [Stop], criteria: Criteria) -> Bool {
  marker.stops == stops.filter(stop => stop.names.has(marker.name))
    and is_measured_at_own_stops(marker, stops)
    and marker.verdict.without_hold()
      == consensus.judge(marker.measurements, criteria.tolerance, criteria.quorum)
}

// One unbroken fix is never two of a marker's measurements.
spec fn are_separate_fixes(all: [Measurement], readings: [Reading], criteria: Criteria) -> Bool {
  every b in 0..all.size {
    every a in 0..b { are_two_fixes(all[a], all[b], readings, criteria) }
  }
}

// Whether the log shows two fixes standing at these measurements, with a fresh start between them.
spec fn are_two_fixes(
  a: Measurement,
  b: Measurement,
  readings: [Reading],
  criteria: Criteria,
) -> Bool {
  any x: Spell {
    any y: Spell {
      measurements.speaks_for(x, a)
        and measurements.speaks_for(y, b)
        and spells.is_logged(x, readings, criteria.min_stay)
        and spells.is_logged(y, readings, criteria.min_stay)
        and (fixes.is_broken(readings, x.last, y.first, criteria.min_loss)
          or fixes.is_broken(readings, y.last, x.first, criteria.min_loss))
    }
  }
}

// A confirmation rests on enough of them, which all agree, and gives their mean.
spec fn is_confirmed_soundly(marker: Marker, criteria: Criteria) -> Bool {
  if marker.verdict is :confirmed(point, accepted) {
    accepted.size >= criteria.quorum
      and consensus.are_independent(accepted)
      and every each in accepted { marker.measurements.has(each) }
      and consensus.all_agree(accepted, criteria.tolerance)
      and geometry.is_centre_of(point, accepted.map(each => each.point))
  }
}

// Enough fixes that agree don't send anyone back, unless the marker is held back.
spec fn is_never_doubted_needlessly(marker: Marker, stops: [Stop], criteria: Criteria) -> Bool {
  if is_beyond_doubt(marker, stops, criteria) {
    marker.verdict is :confirmed(_, _) | :held_back(_, _, _)
  }
}

// A marker is held back just when another is at the same place, and then the first is named, or
// else when the nearby fixes without a note would overturn it.
spec fn is_held_back_by_the_rules(marker: Marker, survey: Survey, criteria: Criteria) -> Bool {
  holds.names_first_twin(marker, survey.markers, criteria.tolerance)
    and holds.heeds_nearby_fixes(marker, survey.stops, criteria)
}

// No two markers are confirmed at one place.
spec fn are_confirmed_apart(markers: [Marker], criteria: Criteria) -> Bool {
  every a in markers {
    every b in markers {
      if a.name != b.name
          and a.verdict is :confirmed(here, _)
          and b.verdict is :confirmed(there, _) {
        not geometry.are_near(here, there, criteria.tolerance.horizontal)
      }
    }
  }
}
