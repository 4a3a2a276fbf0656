// Puts the log and the notes together, and reaches a verdict on every marker.
import ./consensus { Measurement, Verdict }
import ./criteria { Criteria }
import ./cutting
import ./fixes
import ./geometry
import ./holds
import ./matching { is_during, is_only_in, waits_for }
import ./measurements
import ./notes { Note }
import ./receiver_log { Reading, is_in_order }
import ./ignoring/returns
import ./spells { Spell }
import ./stretches { Omission, Stretch }
import ./visits { Visit }

part proofs/evidence

// A visit, and the markers that the notes name during it, or one that only an ignored stay parts it
// from.
pub data Stop { visit: Visit, names: List<Text> }

pub data Marker {
  name: Text,
  stops: List<Stop>,  // These include any that it shares with another marker.
  measurements: List<Measurement>,
  verdict: Verdict,
}

pub data Survey {
  markers: List<Marker>,  // These are in the order of the notes.
  stops: List<Stop>,
  stray_notes: List<Note>,
  omissions: List<Omission>,
}

pub fn Stop.is_shared(self) -> Bool { @names.size > 1 }
pub fn Stop.is_only_for(self, name: Str) -> Bool { @names.size == 1 and @names[0] == name }
pub fn Marker.is_confirmed(self) -> Bool { @verdict is :confirmed(_, _) }

// The visits that have a usable fix, but no note.
pub fn Survey.unnamed(self) -> List<Visit> {
  @stops
    .filter(stop => stop.names.is_empty() and stop.visit.spells.any(spell => spell.is_usable()))
    .map(stop => stop.visit)
}

// Whether there's a stop for each visit, which has the names of just the notes that were matched to
// it or to another with its origin, once each.
spec fn are_named(
  stops: [Stop],
  found: [Visit],
  notes: [Note],
  matches: [Int?],
  origins: [Int],
) -> Bool {
  stops.size == found.size and matches.size == notes.size and every at, stop in stops {
    stop.visit == found[at]
      and stop.names.all_distinct(name => name)
      and every index, note in notes {
        if shares_origin(matches[index], at, origins) { stop.names.has(note.marker) }
      }
      and every name in stop.names {
        any index, note in notes {
          shares_origin(matches[index], at, origins) and note.marker == name
        }
      }
  }
}

spec fn shares_origin(matched: Int?, at: Int, origins: [Int]) -> Bool {
  matched is some(other) and origins.get(other) == origins.get(at)
}

// Whether the marker has one measurement for each usable fix at the stops that have only its name,
// and no others.
spec fn is_measured_at_own_stops(marker: Marker, stops: [Stop]) -> Bool {
  consensus.are_independent(marker.measurements)
    and every each in marker.measurements {
      any stop in stops {
        is_own(stop, marker) and measurements.comes_from(each, stop.visit.spells)
      }
    }
    and every stop in stops {
      if is_own(stop, marker) {
        measurements.counts_every_fix(marker.measurements, stop.visit.spells)
      }
    }
}

spec fn is_own(stop: Stop, marker: Marker) -> Bool { stop.names == [marker.name] }

// Whether the marker has enough fixes, and every usable spell at its own stops agrees with the
// rest.
spec fn is_beyond_doubt(marker: Marker, stops: [Stop], criteria: Criteria) -> Bool {
  marker.measurements.size >= criteria.quorum and every a in stops {
    every b in stops {
      if is_own(a, marker) and is_own(b, marker) {
        measurements.spells_agree(a.visit.spells, b.visit.spells, criteria.tolerance)
      }
    }
  }
}

spec fn are_separate_fixes(all: [Measurement], readings: [Reading], criteria: Criteria) -> Bool {
  every b in 0..all.size {
    every a in 0..b { are_two_fixes(all[a], all[b], readings, criteria) }
  }
}

// Whether the log shows two fixes standing at these measurements, with a fresh start between them.
spec fn are_two_fixes(
  a: Measurement,
  b: Measurement,
  readings: [Reading],
  criteria: Criteria,
) -> Bool {
  any x: Spell {
    any y: Spell {
      measurements.speaks_for(x, a)
        and measurements.speaks_for(y, b)
        and spells.is_logged(x, readings, criteria.min_stay)
        and spells.is_logged(y, readings, criteria.min_stay)
        and (fixes.is_broken(readings, x.last, y.first, criteria.min_loss)
          or fixes.is_broken(readings, y.last, x.first, criteria.min_loss))
    }
  }
}

pub fn run(
  readings: [Reading],
  notes: [Note],
  criteria: Criteria,
  ignored: [Stretch] = [],
) -> Survey {
  proved require is_in_order(readings)
  spec logged = cutting.find(readings, criteria, ignored)
  spec all_visits = visits.find(logged, readings, criteria)
  spec all_matches = notes.map(note => matching.visit_of(note, all_visits, readings, criteria))
  spec all_origins = returns.origins(all_visits, logged, criteria)

  // The markers are those in the notes, once each.
  claim every note in notes {
    any marker in result.markers { marker.name == note.marker }
  }

  claim every marker in result.markers {
    any note in notes { marker.name == note.marker }
  }

  claim result.markers.all_distinct(marker => marker.name)

  // Each step's answer is what the next one is given, from the log to the verdict.
  claim are_named(result.stops, all_visits, notes, all_matches, all_origins)

  // Without a stretch, each stop has just the names of its own notes.
  claim if ignored.is_empty() {
    every at, stop in result.stops {
      every name in stop.names {
        any index, note in notes { all_matches[index] == at and note.marker == name }
      }
    }
  }

  claim result.omissions == stretches.tally(ignored, readings)
  claim every marker in result.markers {
    marker.stops == result.stops.filter(stop => stop.names.has(marker.name))
  }

  claim every marker in result.markers { is_measured_at_own_stops(marker, result.stops) }
  claim every marker in result.markers {
    marker.verdict.without_hold()
      == consensus.judge(marker.measurements, criteria.tolerance, criteria.quorum)
  }

  // A marker is held back just when another is at the same place, and then the first is named, or
  // else when the nearby fixes without a note would overturn it.
  claim every marker in result.markers {
    holds.names_first_twin(marker, result.markers, criteria.tolerance)
  }

  claim every marker in result.markers { holds.heeds_nearby_fixes(marker, result.stops, criteria) }

  // No two markers are confirmed at one place.
  claim every a in result.markers {
    every b in result.markers {
      if a.name != b.name
          and a.verdict is :confirmed(here, _)
          and b.verdict is :confirmed(there, _) {
        not geometry.are_near(here, there, criteria.tolerance.horizontal)
      }
    }
  }

  // Enough fixes that agree don't send anyone back, unless the marker is held back.
  claim every marker in result.markers {
    if is_beyond_doubt(marker, result.stops, criteria) {
      marker.verdict is :confirmed(_, _) | :held_back(_, _, _)
    }
  }

  // One unbroken fix is never two of a marker's measurements.
  claim every marker in result.markers {
    are_separate_fixes(marker.measurements, readings, criteria)
  }

  // No ignored position is in a spell that can be measured, or weighed against a marker.
  claim every stop in result.stops {
    every spell in stop.visit.spells {
      if spell.is_usable() {
        spells.is_logged(spell, readings, criteria.min_stay)
          and spells.is_clear_of(spell, ignored, readings)
      }
    }
  }

  // The stop of a slip that's set aside has no fix to give a marker.
  claim every stop in result.stops {
    every a in stop.visit.spells {
      every b in stop.visit.spells { not (a.is_aside() and b.is_usable()) }
    }
  }

  // A confirmation rests on enough of them, which all agree, and gives their mean.
  claim every marker in result.markers {
    if marker.verdict is :confirmed(point, accepted) {
      accepted.size >= criteria.quorum
        and consensus.are_independent(accepted)
        and every each in accepted { marker.measurements.has(each) }
        and consensus.all_agree(accepted, criteria.tolerance)
        and geometry.is_centre_of(point, accepted.map(each => each.point))
    }
  }

  // A note that's made while a fix stands names that fix's stop.
  claim every note in notes {
    every stop in result.stops {
      every spell in stop.visit.spells {
        if spell.is_anchor(criteria) and is_during(note, spell) { stop.names.has(note.marker) }
      }
    }
  }

  // A note that's made while waiting names the stop at which the wait ended.
  claim every note in notes {
    every at, stop in result.stops {
      if waits_for(note, at, all_visits, readings, criteria) { stop.names.has(note.marker) }
    }
  }

  all_spells = cutting.find(readings, criteria, ignored)
  found = visits.find(all_spells, readings, criteria)
  matches = notes.map(note => matching.visit_of(note, found, readings, criteria))
  prove every index, note in notes {
    every at in 0..found.size {
      if waits_for(note, at, found, readings, criteria) { matches[index] == at }
    }
  }

  prove identical(matches, all_matches)
  origins = returns.origins(found, all_spells, criteria)
  prove if ignored.is_empty() {
    every at, origin in origins { origin == at }
  }

  stops = name_stops(found, notes, matches, origins)
  names = Set.of(notes.map(note => note.marker)).keys()
  var stray_notes = List<Note>()
  for index, note in notes {
    if note.time is not none and matches[index] is none { stray_notes.push(note) }
  }

  assessed = names.map(name => assess(name, stops, criteria))
  prove every marker in assessed {
    are_separate_fixes(marker.measurements, readings, criteria)
  } by {
    marker_has_separate_fixes(marker, stops, all_spells, readings, criteria)
  }

  markers = holds.apply(assessed, stops, criteria)
  prove markers.size == names.size and every at, marker in markers { marker.name == names[at] }

  prove every at, visit in found {
    every spell in visit.spells {
      if spell.is_anchor(criteria) { is_only_in(spell, at, found) }
    }
  } by {
    stay_has_one_visit(spell, at, found, all_spells, criteria)
  }

  prove every stop in stops {
    every spell in stop.visit.spells { all_spells.has(spell) }
  }

  Survey { markers, stops, stray_notes, omissions: stretches.tally(ignored, readings) }
}

// `matches` has the index of each note's visit.
fn name_stops(found: [Visit], notes: [Note], matches: [Int?], origins: [Int]) -> List<Stop> {
  require matches.size == notes.size and origins.size == found.size
  claim are_named(result, found, notes, matches, origins)
  claim every index, note in notes {
    every at, stop in result {
      if matches[index] == at { stop.names.has(note.marker) }
    }
  }

  var names = List.filled(found.size, List<Text>())
  for index, note in notes {
    invariant names.size == found.size and every origin, named in names {
      named.all_distinct(name => name)
        and every done in 0..index {
          if matches[done] is some(at) and origins.get(at) == origin {
            named.has(notes[done].marker)
          }
        }
        and every name in named {
          any done in 0..index {
            matches[done] is some(at) and origins.get(at) == origin and notes[done].marker == name
          }
        }
    }

    if matches[index] is some(at) { names[origins[at]].push_unique(note.marker) }
  }

  List.filled_by(found.size, at => Stop { visit: found[at], names: names[origins[at]] })
}

// `stops` are one marker's.
pub fn own_spells(stops: [Stop]) -> List<Spell> {
  claim every spell in result {
    any stop in stops { not stop.is_shared() and stop.visit.spells.has(spell) }
  }

  claim every stop in stops {
    stop.is_shared() or every spell in stop.visit.spells { result.has(spell) }
  }

  stops.filter(stop => not stop.is_shared()).flat_map(stop => stop.visit.spells)
}

fn assess(name: Text, all_stops: [Stop], criteria: Criteria) -> Marker {
  claim result.name == name and is_measured_at_own_stops(result, all_stops)
  claim result.stops == all_stops.filter(stop => stop.names.has(name))
  claim result.verdict == consensus.judge(result.measurements, criteria.tolerance, criteria.quorum)
  claim holds.rests_on_own_spells(result, criteria.quorum)
  claim if is_beyond_doubt(result, all_stops, criteria) { result.is_confirmed() }

  // A confirmation rests on different fixes that agree, each from a stop that has only this name.
  claim if result.verdict is :confirmed(_, accepted) {
    accepted.size >= criteria.quorum
      and consensus.are_independent(accepted)
      and consensus.all_agree(accepted, criteria.tolerance)
      and every each in accepted {
        any stop in all_stops {
          stop.names == [name] and measurements.comes_from(each, stop.visit.spells)
        }
      }
  }

  stops = all_stops.filter(stop => stop.names.has(name))
  own = own_spells(stops)
  collected = measurements.collect(own, criteria.tolerance)
  verdict = consensus.judge(collected, criteria.tolerance, criteria.quorum)
  marker = Marker { name, stops, measurements: collected, verdict }
  prove every spell in own {
    any stop in all_stops { is_own(stop, marker) and stop.visit.spells.has(spell) }
  }

  marker
}
