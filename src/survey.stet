// Puts the log and the notes together, and reaches a verdict on every marker.
import ./consensus { Measurement }
import ./criteria { Criteria }
import ./cutting
import ./fixes
import ./geometry
import ./holds
import ./markers { Marker, assess, is_beyond_doubt, is_measured_at_own_stops }
import ./matching { is_during, is_only_in, waits_for }
import ./measurements
import ./notes { Note }
import ./receiver_log { Reading, is_in_order }
import ./ignoring/returns
import ./spells { Spell }
import ./stops { Stop, are_named, name_stops }
import ./stretches { Omission, Stretch }
import ./visits { Visit }

part proofs/evidence

pub data Survey {
  markers: List<Marker>,  // These are in the order of the notes.
  stops: List<Stop>,
  stray_notes: List<Note>,
  omissions: List<Omission>,
}

// The visits that have a usable fix, but no note.
pub fn Survey.unnamed(self) -> List<Visit> {
  @stops
    .filter(stop => stop.names.is_empty() and stop.visit.spells.any(spell => spell.is_usable()))
    .map(stop => stop.visit)
}

spec fn are_separate_fixes(all: [Measurement], readings: [Reading], criteria: Criteria) -> Bool {
  every b in 0..all.size {
    every a in 0..b { are_two_fixes(all[a], all[b], readings, criteria) }
  }
}

// Whether the log shows two fixes standing at these measurements, with a fresh start between them.
spec fn are_two_fixes(
  a: Measurement,
  b: Measurement,
  readings: [Reading],
  criteria: Criteria,
) -> Bool {
  any x: Spell {
    any y: Spell {
      measurements.speaks_for(x, a)
        and measurements.speaks_for(y, b)
        and spells.is_logged(x, readings, criteria.min_stay)
        and spells.is_logged(y, readings, criteria.min_stay)
        and (fixes.is_broken(readings, x.last, y.first, criteria.min_loss)
          or fixes.is_broken(readings, y.last, x.first, criteria.min_loss))
    }
  }
}

pub fn run(
  readings: [Reading],
  notes: [Note],
  criteria: Criteria,
  ignored: [Stretch] = [],
) -> Survey {
  proved require is_in_order(readings)
  spec logged = cutting.find(readings, criteria, ignored)
  spec all_visits = visits.find(logged, readings, criteria)
  spec all_matches = notes.map(note => matching.visit_of(note, all_visits, readings, criteria))
  spec all_origins = returns.origins(all_visits, logged, criteria)

  // The markers are those in the notes, once each.
  claim every note in notes {
    any marker in result.markers { marker.name == note.marker }
  }

  claim every marker in result.markers {
    any note in notes { marker.name == note.marker }
  }

  claim result.markers.all_distinct(marker => marker.name)

  // Each step's answer is what the next one is given, from the log to the verdict.
  claim are_named(result.stops, all_visits, notes, all_matches, all_origins)

  // Without a stretch, each stop has just the names of its own notes.
  claim if ignored.is_empty() {
    every at, stop in result.stops {
      every name in stop.names {
        any index, note in notes { all_matches[index] == at and note.marker == name }
      }
    }
  }

  claim result.omissions == stretches.tally(ignored, readings)
  claim every marker in result.markers {
    marker.stops == result.stops.filter(stop => stop.names.has(marker.name))
  }

  claim every marker in result.markers { is_measured_at_own_stops(marker, result.stops) }
  claim every marker in result.markers {
    marker.verdict.without_hold()
      == consensus.judge(marker.measurements, criteria.tolerance, criteria.quorum)
  }

  // A marker is held back just when another is at the same place, and then the first is named, or
  // else when the nearby fixes without a note would overturn it.
  claim every marker in result.markers {
    holds.names_first_twin(marker, result.markers, criteria.tolerance)
  }

  claim every marker in result.markers { holds.heeds_nearby_fixes(marker, result.stops, criteria) }

  // No two markers are confirmed at one place.
  claim every a in result.markers {
    every b in result.markers {
      if a.name != b.name
          and a.verdict is :confirmed(here, _)
          and b.verdict is :confirmed(there, _) {
        not geometry.are_near(here, there, criteria.tolerance.horizontal)
      }
    }
  }

  // Enough fixes that agree don't send anyone back, unless the marker is held back.
  claim every marker in result.markers {
    if is_beyond_doubt(marker, result.stops, criteria) {
      marker.verdict is :confirmed(_, _) | :held_back(_, _, _)
    }
  }

  // One unbroken fix is never two of a marker's measurements.
  claim every marker in result.markers {
    are_separate_fixes(marker.measurements, readings, criteria)
  }

  // No ignored position is in a spell that can be measured, or weighed against a marker.
  claim every stop in result.stops {
    every spell in stop.visit.spells {
      if spell.is_usable() {
        spells.is_logged(spell, readings, criteria.min_stay)
          and spells.is_clear_of(spell, ignored, readings)
      }
    }
  }

  // The stop of a slip that's set aside has no fix to give a marker.
  claim every stop in result.stops {
    every a in stop.visit.spells {
      every b in stop.visit.spells { not (a.is_aside() and b.is_usable()) }
    }
  }

  // A confirmation rests on enough of them, which all agree, and gives their mean.
  claim every marker in result.markers {
    if marker.verdict is :confirmed(point, accepted) {
      accepted.size >= criteria.quorum
        and consensus.are_independent(accepted)
        and every each in accepted { marker.measurements.has(each) }
        and consensus.all_agree(accepted, criteria.tolerance)
        and geometry.is_centre_of(point, accepted.map(each => each.point))
    }
  }

  // A note that's made while a fix stands names that fix's stop.
  claim every note in notes {
    every stop in result.stops {
      every spell in stop.visit.spells {
        if spell.is_anchor(criteria) and is_during(note, spell) { stop.names.has(note.marker) }
      }
    }
  }

  // A note that's made while waiting names the stop at which the wait ended.
  claim every note in notes {
    every at, stop in result.stops {
      if waits_for(note, at, all_visits, readings, criteria) { stop.names.has(note.marker) }
    }
  }

  all_spells = cutting.find(readings, criteria, ignored)
  found = visits.find(all_spells, readings, criteria)
  matches = notes.map(note => matching.visit_of(note, found, readings, criteria))
  prove every index, note in notes {
    every at in 0..found.size {
      if waits_for(note, at, found, readings, criteria) { matches[index] == at }
    }
  }

  prove identical(matches, all_matches)
  origins = returns.origins(found, all_spells, criteria)
  prove if ignored.is_empty() {
    every at, origin in origins { origin == at }
  }

  stops = name_stops(found, notes, matches, origins)
  names = Set.of(notes.map(note => note.marker)).keys()
  var stray_notes = List<Note>()
  for index, note in notes {
    if note.time is not none and matches[index] is none { stray_notes.push(note) }
  }

  assessed = names.map(name => assess(name, stops, criteria))
  prove every marker in assessed {
    are_separate_fixes(marker.measurements, readings, criteria)
  } by {
    marker_has_separate_fixes(marker, stops, all_spells, readings, criteria)
  }

  markers = holds.apply(assessed, stops, criteria)
  prove markers.size == names.size and every at, marker in markers { marker.name == names[at] }

  prove every at, visit in found {
    every spell in visit.spells {
      if spell.is_anchor(criteria) { is_only_in(spell, at, found) }
    }
  } by {
    stay_has_one_visit(spell, at, found, all_spells, criteria)
  }

  prove every stop in stops {
    every spell in stop.visit.spells { all_spells.has(spell) }
  }

  Survey { markers, stops, stray_notes, omissions: stretches.tally(ignored, readings) }
}
