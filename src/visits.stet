// Gathers spells into visits, each of which is one stop at one place.
//
// When the receiver solves afresh, its position can leap though the pole stays put, so a visit
// takes in everything within a radius. But movement under one unbroken fix is real, however small.
import ./criteria { Criteria }
import ./geometry
import ./spells { Spell }

// The spells are in order of time.
pub data Visit { spells: List<Spell> } where not spells.is_empty()

pub fn Visit.start(self) -> Moment { @spells[0].start }
pub fn Visit.end(self) -> Moment { @spells[@spells.size - 1].end }

// Returns the visits in order of their starts. A stop without a fix may lie inside another visit,
// since the log can't tell a wandering position from a short trip.
pub fn find(spells: [Spell], criteria: Criteria) -> List<Visit> {
  var is_taken = List.filled(spells.size, false), visits = List<Visit>()

  // Fixed spells go first, so that a position without a fix can't divide a visit.
  for wants_fixed in [true, false] {
    for seed, spell in spells {
      if is_taken[seed] or spell.is_fixed() != wants_fixed or not is_stay(spell, criteria) {
        continue
      }

      members = arrival(spells, seed, is_taken, criteria)
        + [seed]
        + remainder(spells, seed, is_taken, criteria)
      for at in members { is_taken[at] = true }
      visits.push(Visit { spells: members.map(at => spells[at]) })
    }
  }

  visits.sorted_by(visit => visit.start())
}

fn is_stay(spell: Spell, criteria: Criteria) -> Bool { spell.duration() >= criteria.min_stay }

// The indexes of the spells before `seed` that belong to its visit.
fn arrival(spells: [Spell], seed: Int, is_taken: [Bool], criteria: Criteria) -> List<Int> {
  var members = List<Int>(), first_seen = spells[seed].start
  for at in reverse 0..seed {
    if is_taken[at] or first_seen - spells[at].end > criteria.max_gap { break }
    if not geometry.is_near(spells[seed].point, spells[at].point, criteria.radius) { continue }
    members.push(at)
    first_seen = spells[at].start
  }

  members.reversed()
}

// The indexes of the spells after `seed` that belong to its visit.
fn remainder(spells: [Spell], seed: Int, is_taken: [Bool], criteria: Criteria) -> List<Int> {
  var members = List<Int>(), last_seen = spells[seed].end, last_stay = seed
  for at in seed + 1..spells.size {
    spell = spells[at]
    if is_taken[at] or spell.start - last_seen > criteria.max_gap { break }

    is_near = geometry.is_near(spells[seed].point, spell.point, criteria.radius)
    if spell.is_fixed() and is_stay(spell, criteria) {
      if not is_near or was_carried(spells[last_stay..=at], criteria) { break }
      last_stay = at
    }

    if is_near {
      members.push(at)
      last_seen = spell.end
    }
  }

  members
}

// Whether one fix followed the pole from the first of these spells to the last. A leap with no
// fixed reading along the way may be the receiver changing its mind instead.
fn was_carried(path: [Spell], criteria: Criteria) -> Bool {
  (from, to) = (path[0], path[path.size - 1])
  from.fix == to.fix
    and not geometry.is_near(from.point, to.point, criteria.steady)
    and path[1..path.size - 1].any(step => step.is_fixed())
}
