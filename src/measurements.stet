// Turns the spells on one marker into one measurement for each unbroken fix.
import ./consensus { Measurement, all_agree, are_independent }
import ./geometry { Tolerance, are_within }
import ./spells { Spell, can_be_measured }

// Whether the measurement is the position of one of its fix's usable spells.
pub spec fn comes_from(measurement: Measurement, spells: [Spell]) -> Bool {
  any spell in spells { speaks_for(spell, measurement) }
}

pub spec fn speaks_for(spell: Spell, measurement: Measurement) -> Bool {
  can_be_measured(spell) and spell.fix == measurement.fix and spell.point == measurement.point
}

// Whether the fix of each usable spell has a measurement.
pub spec fn counts_every_fix(measurements: [Measurement], spells: [Spell]) -> Bool {
  every spell in spells {
    not can_be_measured(spell) or any each in measurements { each.fix == spell.fix }
  }
}

// Whether each usable spell of `these` agrees with each of `those`, and neither is scattered.
pub spec fn spells_agree(these: [Spell], those: [Spell], tolerance: Tolerance) -> Bool {
  every a in these {
    every b in those {
      if can_be_measured(a) and can_be_measured(b) {
        are_within(a.point, b.point, tolerance) and not a.is_scattered and not b.is_scattered
      }
    }
  }
}

pub fn collect(spells: [Spell], tolerance: Tolerance) -> List<Measurement> {
  claim are_independent(result)
  claim every each in result { comes_from(each, spells) }
  claim counts_every_fix(result, spells)
  claim if spells_agree(spells, spells, tolerance) { all_agree(result, tolerance) }

  var measurements = List<Measurement>()
  for spell in spells {
    if spell.is_usable() and not measurements.any(each => each.fix == spell.fix) {
      measurements.push(measure(spell, spells, tolerance))
    }
  }

  measurements
}

// The longest spell of a fix speaks for it, and the others can only cast doubt on it.
fn measure(member: Spell, spells: [Spell], tolerance: Tolerance) -> Measurement {
  require member.is_usable(), spells.has(member)
  claim result.fix == member.fix and comes_from(result, spells)
  claim if spells_agree(spells, spells, tolerance) { result.is_steady }

  same_fix = spells.filter(spell => spell.is_usable() and spell.fix == member.fix)
  longest = same_fix.max_by(spell => spell.duration()) else panic("`member` is one of them")
  Measurement {
    fix: member.fix,
    point: longest.point,
    is_steady: same_fix.all(
      spell => not spell.is_scattered and geometry.agree(spell.point, longest.point, tolerance)
    ),
  }
}
