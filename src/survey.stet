// Puts the log and the notes together, and reaches a verdict on every marker.
import ./consensus { Measurement, Verdict }
import ./criteria { Criteria }
import ./measurements
import ./notes { Note }
import ./receiver_log { Reading, is_in_order }
import ./spells { Spell }
import ./visits { Visit }

// A visit, and the markers that the notes name during it.
pub data Stop { visit: Visit, names: List<Text> }

pub data Marker {
  name: Text,
  stops: List<Stop>,  // These include any that it shares with another marker.
  measurements: List<Measurement>,
  verdict: Verdict,
}

pub data Survey {
  markers: List<Marker>,  // These are in the order of the notes.
  unnamed: List<Visit>,   // These have a usable fix, but no note.
  stray_notes: List<Note>,
}

pub fn Stop.is_shared(self) -> Bool { @names.size > 1 }
pub fn Marker.is_confirmed(self) -> Bool { @verdict is :confirmed(_, _) }

pub fn run(readings: [Reading], notes: [Note], criteria: Criteria) -> Survey {
  proved require is_in_order(readings)
  claim every note in notes {
    any marker in result.markers { marker.name == note.marker }
  }

  found = visits.find(spells.find(readings, criteria), criteria)
  stops = name_stops(found, notes, readings, criteria)
  names = Set.of(notes.map(note => note.marker)).keys()
  Survey {
    markers: names.map(name => assess(name, stops, criteria)),
    unnamed: stops
      .filter(stop => stop.names.is_empty() and stop.visit.spells.any(spell => spell.is_usable()))
      .map(stop => stop.visit),
    stray_notes: notes.filter(
      note => note.time is not none and note.visit(found, readings, criteria) is none
    ),
  }
}

fn name_stops(
  found: [Visit],
  notes: [Note],
  readings: [Reading],
  criteria: Criteria,
) -> List<Stop> {
  var stops = found.map(visit => Stop { visit, names: [] })
  for note in notes {
    if note.visit(found, readings, criteria) is some(at) {
      stops[at].names.push_unique(note.marker)
    }
  }

  stops
}

fn assess(name: Text, all_stops: [Stop], criteria: Criteria) -> Marker {
  claim result.name == name

  // A confirmation rests on different fixes that agree, each from a stop that has only this name.
  claim if result.verdict is :confirmed(_, accepted) {
    accepted.size >= criteria.quorum
      and consensus.are_independent(accepted)
      and consensus.all_agree(accepted, criteria.tolerance)
      and every each in accepted {
        any stop in all_stops {
          stop.names == [name] and measurements.comes_from(each, stop.visit.spells)
        }
      }
  }

  stops = all_stops.filter(stop => stop.names.has(name))
  own_spells = stops.filter(stop => not stop.is_shared()).flat_map(stop => stop.visit.spells)
  collected = measurements.collect(own_spells, criteria.tolerance)
  Marker {
    name,
    stops,
    measurements: collected,
    verdict: consensus.judge(collected, criteria.tolerance, criteria.quorum),
  }
}
