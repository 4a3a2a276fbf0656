// Gathers spells into visits, each of which is one stop at one place.
//
// When the receiver solves afresh, its position can leap though the pole stays put, so a visit
// takes in everything within a radius. But movement under one unbroken fix is real, however small.
import ./criteria { Criteria }
import ./geometry { Point }
import ./spells { Spell }

// The spells are in order of time.
pub data Visit { spells: List<Spell> } where not spells.is_empty()

pub fn Visit.start(self) -> Moment { @spells[0].start }
pub fn Visit.end(self) -> Moment { @spells[@spells.size - 1].end }

// A fix that was too brief to be a stay doesn't count, but a weak one does.
pub fn Visit.has_fix(self, criteria: Criteria) -> Bool {
  @spells.any(spell => is_fixed_stay(spell, criteria))
}

// Returns the visits in order of their starts. A stop without a fix may lie inside another visit,
// since the log can't tell a wandering position from a short trip.
pub fn find(spells: [Spell], criteria: Criteria) -> List<Visit> {
  var is_taken = List.filled(spells.size, false), visits = List<Visit>()
  carried_to = carrying_ends(spells, criteria)

  // Fixed spells go first, so that a position without a fix can't divide a visit.
  for wants_fixed in [true, false] {
    for seed, spell in spells {
      if is_taken[seed] or spell.is_fixed() != wants_fixed or not is_stay(spell, criteria) {
        continue
      }

      members = arrival(spells, seed, is_taken, criteria)
        + [seed]
        + remainder(spells, seed, is_taken, carried_to, criteria)
      for at in members { is_taken[at] = true }
      visits.push(Visit { spells: members.map(at => spells[at]) })
    }
  }

  visits.sorted_by(visit => visit.start())
}

fn is_stay(spell: Spell, criteria: Criteria) -> Bool { spell.duration() >= criteria.min_stay }

fn is_fixed_stay(spell: Spell, criteria: Criteria) -> Bool {
  spell.is_fixed() and is_stay(spell, criteria)
}

// The indexes of the spells before `seed` that belong to its visit.
fn arrival(spells: [Spell], seed: Int, is_taken: [Bool], criteria: Criteria) -> List<Int> {
  var members = List<Int>(), first_seen = spells[seed].start
  for at in reverse 0..seed {
    if is_taken[at] or first_seen - spells[at].end > criteria.max_gap { break }
    if not geometry.is_near(spells[seed].point, spells[at].point, criteria.radius) { continue }
    members.push(at)
    first_seen = spells[at].start
  }

  members.reversed()
}

// The indexes of the spells after `seed` that belong to its visit.
fn remainder(
  spells: [Spell],
  seed: Int,
  is_taken: [Bool],
  carried_to: Set<Int>,
  criteria: Criteria,
) -> List<Int> {
  var members = List<Int>(), last_seen = spells[seed].end
  for at in seed + 1..spells.size {
    spell = spells[at]
    if is_taken[at] or carried_to.has(at) or spell.start - last_seen > criteria.max_gap { break }

    if geometry.is_near(spells[seed].point, spell.point, criteria.radius) {
      members.push(at)
      last_seen = spell.end
    } else if is_fixed_stay(spell, criteria) {
      break
    }
  }

  members
}

// The indexes of the spells at which a carried fix reached a new spot.
fn carrying_ends(spells: [Spell], criteria: Criteria) -> Set<Int> {
  var ends = Set<Int>(), last_stay: Int? = none
  for at, spell in spells {
    if not is_fixed_stay(spell, criteria) { continue }
    if last_stay is some(from) and carrying_end(spells[from..=at], criteria) is some(offset) {
      ends.add(from + offset)
    }

    last_stay = at
  }

  ends
}

// `path` runs from one fixed stay to the next. If a fix was carried from the first towards the
// second, this returns the index of the spell at which it came to rest.
fn carrying_end(path: [Spell], criteria: Criteria) -> Int? {
  (from, to) = (path[0], path[path.size - 1])
  var fixed = List<Int>(), found: Int? = none
  for at, spell in path {
    if spell.is_fixed() { fixed.push(at) }
  }

  for track in fixed.chunks_by(at => path[at].fix) {
    points = track.map(at => path[at].point)
    (began, ended) = (points[0], points[points.size - 1])
    is_carried = is_followed(points, from.fix == to.fix, criteria)
      and not geometry.is_near(from.point, ended, criteria.steady)
      and geometry.is_nearer(from.point, began, than: ended)
    if not is_carried or not geometry.is_nearer(to.point, ended, than: from.point) { continue }

    // Of several carryings, the first ends the visit, unless a later one set out from it again.
    if found is none or geometry.is_nearer(began, from.point, than: to.point) {
      last_step = points.find_last_where(
        point => not geometry.is_near(ended, point, criteria.steady)
      ) else panic("a carried fix has been somewhere else")
      found = track[last_step + 1]
    }
  }

  found
}

// Whether one fix, which was at these points in turn, has readings along the way. A leap without
// any may be the receiver changing its mind. A flicker also cuts a fix into spells, so unless the
// fix stood at both ends, one of them has to be clear of both.
fn is_followed(points: [Point], stood_at_both_ends: Bool, criteria: Criteria) -> Bool {
  if stood_at_both_ends { return points.size > 2 }

  ends = [points[0], points[points.size - 1]]
  points.any(point => not ends.any(end => geometry.is_near(end, point, criteria.steady)))
}
