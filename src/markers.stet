// Gives a marker the verdict of its own fixes.
import ./consensus { Measurement, Verdict }
import ./criteria { Criteria }
import ./measurements
import ./spells { Spell }
import ./stops { Stop }

pub data Marker {
  name: Text,
  stops: List<Stop>,  // These include any that it shares with another marker.
  measurements: List<Measurement>,
  verdict: Verdict,
}

pub fn Marker.is_confirmed(self) -> Bool { @verdict is :confirmed(_, _) }

pub fn assess(name: Text, all_stops: [Stop], criteria: Criteria) -> Marker {
  claim result.name == name and is_measured_at_own_stops(result, all_stops)
  claim result.stops == all_stops.filter(stop => stop.names.has(name))
  claim result.verdict == consensus.judge(result.measurements, criteria.tolerance, criteria.quorum)
  claim rests_on_own_spells(result, criteria.quorum)
  claim if is_beyond_doubt(result, all_stops, criteria) { result.is_confirmed() }

  stops = all_stops.filter(stop => stop.names.has(name))
  own = own_spells(stops)
  collected = measurements.collect(own, criteria.tolerance)
  verdict = consensus.judge(collected, criteria.tolerance, criteria.quorum)
  marker = Marker { name, stops, measurements: collected, verdict }
  prove every spell in own {
    any stop in all_stops { is_own(stop, marker) and stop.visit.spells.has(spell) }
  }

  marker
}

// `stops` are one marker's.
pub fn own_spells(stops: [Stop]) -> List<Spell> {
  claim every spell in result {
    any stop in stops { not stop.is_shared() and stop.visit.spells.has(spell) }
  }

  claim every stop in stops {
    stop.is_shared() or every spell in stop.visit.spells { result.has(spell) }
  }

  stops.filter(stop => not stop.is_shared()).flat_map(stop => stop.visit.spells)
}

// Whether the marker has one measurement for each usable fix at the stops that have only its name,
// and no others.
pub spec fn is_measured_at_own_stops(marker: Marker, stops: [Stop]) -> Bool {
  consensus.are_independent(marker.measurements)
    and every each in marker.measurements {
      any stop in stops {
        is_own(stop, marker) and measurements.comes_from(each, stop.visit.spells)
      }
    }
    and every stop in stops {
      if is_own(stop, marker) {
        measurements.counts_every_fix(marker.measurements, stop.visit.spells)
      }
    }
}

spec fn is_own(stop: Stop, marker: Marker) -> Bool { stop.names == [marker.name] }

// Whether the marker has enough fixes, and every usable spell at its own stops agrees with the
// rest.
pub spec fn is_beyond_doubt(marker: Marker, stops: [Stop], criteria: Criteria) -> Bool {
  marker.measurements.size >= criteria.quorum and every a in stops {
    every b in stops {
      if is_own(a, marker) and is_own(b, marker) {
        measurements.spells_agree(a.visit.spells, b.visit.spells, criteria.tolerance)
      }
    }
  }
}

pub spec fn rests_on_own_spells(marker: Marker, quorum: Int) -> Bool {
  if marker.verdict is :confirmed(_, accepted) {
    are_enough(accepted, own_spells(marker.stops), quorum)
  }
}

pub spec fn are_enough(accepted: [Measurement], spells: [Spell], quorum: Int) -> Bool {
  accepted.size >= quorum
    and consensus.are_independent(accepted)
    and every each in accepted { measurements.comes_from(each, spells) }
}
