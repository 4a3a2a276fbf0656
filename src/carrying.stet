// Finds where an unbroken fix was carried from one stay towards the next.
import ./criteria { Criteria }
import ./geometry { Point }
import ./spells { Spell }

// The indexes of the spells at which a carried fix reached a new spot.
pub fn ends(spells: [Spell], criteria: Criteria) -> Set<Int> {
  var found = Set<Int>(), last_stay: Int? = none
  for at, spell in spells {
    if not spell.is_fixed_stay(criteria) { continue }
    if last_stay is some(from) and carrying_end(spells[from..=at], criteria) is some(offset) {
      found.add(from + offset)
    }

    last_stay = at
  }

  found
}

// `path` runs from one fixed stay to the next. If a fix was carried from the first towards the
// second, this returns the index of the spell at which it came to rest.
fn carrying_end(path: [Spell], criteria: Criteria) -> Int? {
  (from, to) = (path[0], path[path.size - 1])
  var fixed = List<Int>(), found: Int? = none
  for at, spell in path {
    if spell.is_fixed() { fixed.push(at) }
  }

  for track in fixed.chunks_by(at => path[at].fix) {
    points = track.map(at => path[at].point)
    (began, ended) = (points[0], points[points.size - 1])
    is_carried = is_followed(points, from.fix == to.fix, criteria)
      and not geometry.is_near(from.point, ended, criteria.steady)
      and geometry.is_nearer(from.point, began, than: ended)
    if not is_carried or not geometry.is_nearer(to.point, ended, than: from.point) { continue }

    // Of several carryings, the first ends the visit, unless a later one set out from it again.
    if found is none or geometry.is_nearer(began, from.point, than: to.point) {
      last_step = points.find_last_where(
        point => not geometry.is_near(ended, point, criteria.steady)
      ) else panic("a carried fix has been somewhere else")
      found = track[last_step + 1]
    }
  }

  found
}

// Whether one fix, which was at these points in turn, has readings along the way. A leap without
// any may be the receiver changing its mind. A flicker also cuts a fix into spells, so unless the
// fix stood at both ends, one of them has to be clear of both.
fn is_followed(points: [Point], stood_at_both_ends: Bool, criteria: Criteria) -> Bool {
  if stood_at_both_ends { return points.size > 2 }

  both = [points[0], points[points.size - 1]]
  points.any(point => not both.any(end => geometry.is_near(end, point, criteria.steady)))
}
