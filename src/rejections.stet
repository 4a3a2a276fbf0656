// Says why each spell on a marker had no part in its coordinates.
import ./consensus { Measurement }
import ./criteria { Criteria }
import ./geometry
import ./markers { Marker }
import ./spells { Defect, Spell }
import ./stops { Stop }

pub type Reason =
  | defective(Defect)
  | shared_stop
  | repeated  // Another spell of the same fix speaks for it.
  | unsteady
  | held_back                                 // It would have been accepted.
  | outvoted(horizontal: Int, vertical: Int)  // This is its offset from the accepted point.
  | unconfirmed(supporters: Int)              // This many other fixes agree with it.

pub data Rejection { spell: Spell, reason: Reason }

// Returns them in order of time.
pub fn list(marker: Marker, criteria: Criteria) -> List<Rejection> {
  var rejections = List<Rejection>(), counted = Set<Int>()
  for stop in marker.stops {
    for spell in notable_spells(stop, criteria) {
      if spell.defect is some(defect) {
        rejections.push(Rejection { spell, reason: :defective(defect) })
      } else if stop.is_shared() {
        rejections.push(Rejection { spell, reason: :shared_stop })
      } else if reason_for(spell, marker, edit counted, criteria) is some(reason) {
        rejections.push(Rejection { spell, reason })
      }
    }
  }

  rejections
}

// Leaves out what's ignored, and the steps of arriving and leaving. But a fix that never settled
// keeps its longest spell, since the surveyor may have been counting on it.
fn notable_spells(stop: Stop, criteria: Criteria) -> List<Spell> {
  kept = stop.visit.spells.filter(spell => not spell.is_ignored)
  var longest = Map<Int, Spell>()
  for spell in kept {
    if not spell.is_fixed() { continue }
    edit best = longest.get_or_insert(spell.fix, spell)
    if spell.duration() > best.duration() { best = spell }
  }

  kept.filter(spell => spell.duration() >= criteria.min_stay or longest.get(spell.fix) == spell)
}

// `counted` has the fixes whose measurement has been met already. Returns none for an accepted
// spell.
fn reason_for(spell: Spell, marker: Marker, edit counted: Set<Int>, criteria: Criteria) -> Reason? {
  measurement = marker.measurements.first_where(each => each.fix == spell.fix)
    else panic("every usable spell's fix has a measurement")
  if not measurement.is_steady { return :unsteady }
  if spell.point != measurement.point or not counted.add(spell.fix) { return :repeated }

  :confirmed(point, accepted) = marker.verdict.without_hold()
    else return :unconfirmed(supporters(measurement, marker.measurements, criteria))

  if accepted.has(measurement) {
    return if marker.is_confirmed() { none } else { :held_back }
  }

  :outvoted(geometry.distance(point, spell.point), spell.point.height - point.height)
}

fn supporters(measurement: Measurement, all: [Measurement], criteria: Criteria) -> Int {
  all.count(
    other => other.fix != measurement.fix
      and other.is_steady
      and geometry.agree(measurement.point, other.point, criteria.tolerance)
  )
}
