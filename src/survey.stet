// Puts the log and the notes together, and reaches a verdict on every marker.
import ./consensus { Measurement }
import ./criteria { Criteria }
import ./cutting
import ./fixes
import ./geometry
import ./holds
import ./ignoring/returns
import ./markers { Marker, assess, is_beyond_doubt, is_measured_at_own_stops }
import ./matching { is_during, waits_for }
import ./measurements
import ./notes { Note }
import ./receiver_log { Reading, is_in_order }
import ./spells { Spell }
import ./stops { Stop, are_named, name_stops }
import ./stretches { Omission, Stretch }
import ./visits { Visit }

part guarantees, proofs/evidence

pub data Survey {
  markers: List<Marker>,  // These are in the order of the notes.
  stops: List<Stop>,
  stray_notes: List<Note>,
  omissions: List<Omission>,
}

// The visits that have a usable fix, but no note.
pub fn Survey.unnamed(self) -> List<Visit> {
  @stops
    .filter(stop => stop.names.is_empty() and stop.visit.spells.any(spell => spell.is_usable()))
    .map(stop => stop.visit)
}

// guarantees.stet spells out the claims.
pub fn run(
  readings: [Reading],
  notes: [Note],
  criteria: Criteria,
  ignored: [Stretch] = [],
) -> Survey {
  proved require is_in_order(readings)
  claim are_named_by_notes(result.stops, readings, notes, criteria, ignored)
  claim every stop in result.stops {
    has_notes_of_fixed_stays(stop, notes, criteria)
      and uses_nothing_ignored(stop, readings, criteria, ignored)
      and has_no_fix_if_aside(stop)
  }

  claim are_those_noted(result.markers, notes)
  claim every marker in result.markers {
    is_judged_by_own_fixes(marker, result.stops, criteria)
      and are_separate_fixes(marker.measurements, readings, criteria)
      and is_confirmed_soundly(marker, criteria)
      and is_never_doubted_needlessly(marker, result.stops, criteria)
      and is_held_back_by_the_rules(marker, result, criteria)
  }

  claim are_confirmed_apart(result.markers, criteria)
  claim result.omissions == stretches.tally(ignored, readings)

  all_spells = cutting.find(readings, criteria, ignored)
  all_visits = visits.find(all_spells, readings, criteria)
  matches = matching.match_all(notes, all_visits, readings, criteria)
  origins = returns.origins(all_visits, all_spells, criteria)
  stops = name_stops(all_visits, notes, matches, origins)
  names = marker_names(notes)
  assessed = names.map(name => assess(name, stops, criteria))
  markers = holds.apply(assessed, stops, criteria)

  prove if ignored.is_empty() {
    every at, origin in origins { origin == at }
  }

  proof markers_are_noted(markers, names, notes)
  prove every marker in markers { is_measured_at_own_stops(marker, stops) }
  proof markers_have_separate_fixes(markers, stops, all_spells, readings, criteria)

  Survey {
    markers,
    stops,
    stray_notes: find_stray(notes, matches),
    omissions: stretches.tally(ignored, readings),
  }
}

// Each is named once, in the order of the notes.
fn marker_names(notes: [Note]) -> List<Text> {
  claim are_names_in(result, notes)

  Set.of(notes.map(note => note.marker)).keys()
}

// The notes that have a time, but were matched to no visit.
fn find_stray(notes: [Note], matches: [Int?]) -> List<Note> {
  var stray = List<Note>()
  for index, note in notes {
    if note.time is not none and matches[index] is none { stray.push(note) }
  }

  stray
}
