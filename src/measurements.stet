// Turns the spells on one marker into one measurement for each unbroken fix.
import ./consensus { Measurement, are_independent }
import ./geometry { Tolerance }
import ./spells { Spell }

// Whether the measurement is the position of one of its fix's usable spells.
pub spec fn comes_from(measurement: Measurement, spells: [Spell]) -> Bool {
  any spell in spells {
    spell.defect is none and spell.fix == measurement.fix and spell.point == measurement.point
  }
}

pub fn collect(spells: [Spell], tolerance: Tolerance) -> List<Measurement> {
  claim are_independent(result)
  claim every each in result { comes_from(each, spells) }
  claim every spell in spells {
    spell.defect is not none or any each in result { each.fix == spell.fix }
  }

  var measurements = List<Measurement>()
  for spell in spells {
    if spell.is_usable() and not measurements.any(each => each.fix == spell.fix) {
      measurements.push(measure(spell, spells, tolerance))
    }
  }

  measurements
}

// The longest spell of a fix speaks for it, and the others can only cast doubt on it.
fn measure(member: Spell, spells: [Spell], tolerance: Tolerance) -> Measurement {
  require member.is_usable(), spells.has(member)
  claim result.fix == member.fix and comes_from(result, spells)

  same_fix = spells.filter(spell => spell.is_usable() and spell.fix == member.fix)
  longest = same_fix.max_by(spell => spell.duration()) else panic("`member` is one of them")
  Measurement {
    fix: member.fix,
    point: longest.point,
    is_steady: same_fix.all(spell => geometry.agree(spell.point, longest.point, tolerance)),
  }
}
