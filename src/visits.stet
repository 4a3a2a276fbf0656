// Gathers spells into visits, each of which is one stop at one place.
//
// When the receiver solves afresh, its position can leap though the pole stays put, so a visit
// takes in everything within a radius. But movement under one unbroken fix is real, however small.
import ./carrying { are_successive, is_carried }
import ./criteria { Criteria }
import ./geometry { Point, are_near }
import ./ignoring/exceptions { can_join, slip_view }
import ./presence { Presence }
import ./receiver_log { Reading }
import ./spells { Spell, are_in_order }

part proofs/gathering

// The spells are in order of time. `centre` is that of the stay which they were gathered around.
pub data Visit { spells: List<Spell>, centre: Point, was_carried_to: Bool }
  where spells.any(spell => spell.point == centre)

pub fn Visit.start(self) -> Moment { @spells[0].start }
pub fn Visit.end(self) -> Moment { @spells[@spells.size - 1].end }

// These are indexes of the log's readings.
pub fn Visit.first(self) -> Size { @spells[0].first }
pub fn Visit.last(self) -> Size { @spells[@spells.size - 1].last }

// A fix that was too brief to be a stay doesn't count, but a weak one does, and so does a slip.
pub fn Visit.has_fix(self, criteria: Criteria) -> Bool {
  @spells.any(spell => spell.is_fixed_stay(criteria))
}

pub fn Visit.has_anchor(self, criteria: Criteria) -> Bool {
  @spells.any(spell => spell.is_anchor(criteria))
}

// Whether the visit has just the log's own spells, in order, all within the radius of one stay. It
// passes over no anchor, so visits that have one never overlap.
pub spec fn is_one_stop(visit: Visit, spells: [Spell], criteria: Criteria) -> Bool {
  are_in_order(visit.spells)
    and every spell in visit.spells { spells.has(spell) }
    and any stay in visit.spells { stay.is_stay(criteria) and stay.point == visit.centre }
    and every spell in visit.spells { are_near(visit.centre, spell.point, criteria.radius) }
    and every spell in spells {
      if spell.is_anchor(criteria) and reaches_over(visit, spell) { visit.spells.has(spell) }
    }
}

pub spec fn reaches_over(visit: Visit, spell: Spell) -> Bool {
  visit.spells[0].first <= spell.first <= visit.spells[visit.spells.size - 1].first
}

// Whether the visit ends where a fix was carried to a new spot. If none was, it has to go on to the
// next anchor, provided that this comes within `max_gap`, and within the radius of the others.
pub spec fn follows_the_pole(
  visit: Visit,
  spells: [Spell],
  readings: [Reading],
  criteria: Criteria,
) -> Bool {
  every to in 0..spells.size {
    every from in 0..to {
      if are_successive(spells, from, to, criteria) and visit.spells.has(spells[from]) {
        if is_carried(spells, from, to, readings, criteria) {
          not visit.spells.has(spells[to])
        } else if spells[to].start - spells[from].end <= criteria.max_gap
            and is_near_anchors(spells[to], visit, criteria) {
          visit.spells.has(spells[to])
        }
      }
    }
  }
}

// Whether a fix was carried to one of the visit's anchors.
pub spec fn ends_a_carrying(
  visit: Visit,
  spells: [Spell],
  readings: [Reading],
  criteria: Criteria,
) -> Bool {
  opaque
  any to in 0..spells.size {
    visit.spells.has(spells[to]) and any from in 0..to {
      are_successive(spells, from, to, criteria)
        and is_carried(spells, from, to, readings, criteria)
    }
  }
}

spec fn is_near_anchors(next: Spell, visit: Visit, criteria: Criteria) -> Bool {
  every spell in visit.spells {
    if spell.is_anchor(criteria) { are_near(spell.point, next.point, criteria.radius) }
  }
}

// Whether a visit that has an anchor has nothing that's set aside.
pub spec fn keeps_slips_apart(visit: Visit, criteria: Criteria) -> Bool {
  every a in visit.spells {
    every b in visit.spells { not (a.is_aside() and b.is_anchor(criteria)) }
  }
}

// Whether no spell is in two of the visits.
pub spec fn are_apart(visits: [Visit]) -> Bool {
  every a in 0..visits.size {
    every b in 0..visits.size {
      a == b or every spell in visits[a].spells { not visits[b].spells.has(spell) }
    }
  }
}

// Whether visit `at` is under way throughout the spell, and no later one is during any of it.
pub spec fn is_innermost(spell: Spell, at: Int, visits: [Visit]) -> Bool {
  every other, visit in visits {
    if other == at {
      visit.start() <= spell.start and spell.end <= visit.end()
    } else {
      other < at or visit.end() <= spell.start or spell.end <= visit.start()
    }
  }
}

// Returns the visits in order of their starts. A stop without a fix may lie inside another visit,
// since the log can't tell a wandering position from a short trip. So may a slip.
pub fn find(spells: [Spell], readings: [Reading], criteria: Criteria) -> List<Visit> {
  proved require are_in_order(spells)
  claim every visit in result { is_one_stop(visit, spells, criteria) }
  claim every visit in result { follows_the_pole(visit, spells, readings, criteria) }
  claim every visit in result {
    visit.was_carried_to == ends_a_carrying(visit, spells, readings, criteria)
  }

  claim every visit in result { keeps_slips_apart(visit, criteria) }
  claim are_apart(result)
  claim every spell in spells {
    if spell.is_stay(criteria) {
      any visit in result { visit.spells.has(spell) }
    }
  }

  claim every at in 1..result.size { result[at - 1].start() <= result[at].start() }

  // Of the visits that are under way during a spell, its own is the last to have begun.
  claim every at, visit in result {
    every spell in visit.spells { is_innermost(spell, at, result) }
  }

  var is_taken = List.filled(spells.size, false), visits = List<Visit>()
  carried_to = carrying.ends(spells, readings, criteria)

  // Anchors go first, so that a slip or a position without a fix can't divide a visit.
  for pass, wants_anchor in [true, false] {
    invariant is_record_of(is_taken, visits, spells) and are_apart(visits)
    invariant has_no_anchor_left_behind(is_taken, spells, criteria) and are_nested(visits)
    invariant every at, spell in spells {
      if spell.is_stay(criteria) and pass > (if spell.is_anchor(criteria) { 0 } else { 1 }) {
        is_taken[at]
      }
    }

    for seed, spell in spells {
      invariant are_nested(visits)
      invariant every at, other in spells {
        if other.is_stay(criteria)
            and (if other.is_anchor(criteria) == wants_anchor {
              at < seed
            } else {
              other.is_anchor(criteria)
            }) {
          is_taken[at]
        }
      }

      if is_taken[seed]
          or spell.is_anchor(criteria) != wants_anchor
          or not spell.is_stay(criteria) {
        continue
      }

      spec was_taken = is_taken
      visit = take_visit(spells, seed, edit is_taken, carried_to, readings, criteria)
      prove every other in visits {
        every member in visit.spells { not other.spells.has(member) }
      }

      proof keeps_out_of_taken(visit, visits, was_taken, spells, criteria)
      visits.push(visit)
    }
  }

  spec gathered = visits
  sorted = visits.sorted_by(visit => visit.start())
  proof sorting_keeps_nesting(sorted, gathered, spells, criteria)
  proof own_visit_is_innermost(sorted, spells, criteria)
  sorted
}

// Gathers the visit around `seed`, and marks its spells as taken.
fn take_visit(
  spells: [Spell],
  seed: Int,
  edit is_taken: List<Bool>,
  carried_to: Set<Int>,
  readings: [Reading],
  criteria: Criteria,
) -> Visit {
  proved require are_in_order(spells) and is_taken.size == spells.size
  proved require 0 <= seed < spells.size and not is_taken[seed] and spells[seed].is_stay(criteria)
  proved require every at in 0..seed {
    if spells[at].is_anchor(criteria) { is_taken[at] }
  }

  proved require spells[seed].is_anchor(criteria) or every at, spell in spells {
    if spell.is_anchor(criteria) { is_taken[at] }
  }

  proved require has_no_anchor_left_behind(is_taken, spells, criteria)
  proved require carrying.marks_carryings(carried_to, spells, readings, criteria)
  claim is_one_stop(result, spells, criteria)
  claim follows_the_pole(result, spells, readings, criteria)
  claim keeps_slips_apart(result, criteria)
  claim result.was_carried_to == ends_a_carrying(result, spells, readings, criteria)
  claim has_no_anchor_left_behind(is_taken, spells, criteria)
  claim is_taken.size == spells.size and is_taken[seed]
  claim every at, spell in spells { not ((old is_taken)[at] and reaches_over(result, spell)) }
  claim every at, spell in spells {
    if result.spells.has(spell) {
      is_taken[at] and not (old is_taken)[at]
    } else {
      is_taken[at] == (old is_taken)[at]
    }
  }

  members = arrival(spells, seed, is_taken, criteria)
    + [seed]
    + remainder(spells, seed, is_taken, carried_to, criteria)
  for done, at in members {
    invariant every other in 0..spells.size {
      is_taken[other] == ((old is_taken)[other] or members[..done].has(other))
    }

    is_taken[at] = true
  }

  prove every at in 0..spells.size {
    members.map(each => spells[each]).has(spells[at]) == members.has(at)
  }

  prove every at in members { at >= seed or not spells[at].is_anchor(criteria) }
  prove every at in seed + 1..spells.size {
    if members.has(at) {
      every from in 0..at {
        not (are_successive(spells, from, at, criteria)
          and is_carried(spells, from, at, readings, criteria))
      }
    }
  }

  Visit {
    spells: members.map(at => spells[at]),
    centre: spells[seed].point,
    was_carried_to: carrying.is_destination(spells, seed, readings, criteria),
  }
}

// The indexes of the spells before `seed` that belong to its visit.
fn arrival(spells: [Spell], seed: Int, is_taken: [Bool], criteria: Criteria) -> List<Int> {
  proved require 0 <= seed < spells.size and is_taken.size == spells.size
  claim is_rising(result)
  claim every member in result {
    0 <= member < seed
      and can_join(spells[member], spells[seed])
      and are_near(spells[seed].point, spells[member].point, criteria.radius)
      and every at in member..seed { not is_taken[at] }
  }

  var members = List<Int>(), first_seen = spells[seed].start
  for at in reverse 0..seed {
    invariant every later in 0..members.size {
      every earlier in 0..later { members[earlier] > members[later] }
    }

    if is_taken[at] or first_seen - spells[at].end > criteria.max_gap { break }
    if not geometry.is_near(spells[seed].point, spells[at].point, criteria.radius) { continue }
    if can_join(spells[at], spells[seed]) { members.push(at) }
    first_seen = spells[at].start
  }

  members.reversed()
}

// The indexes of the spells after `seed` that belong to its visit.
fn remainder(
  spells: [Spell],
  seed: Int,
  is_taken: [Bool],
  carried_to: Set<Int>,
  criteria: Criteria,
) -> List<Int> {
  proved require 0 <= seed < spells.size and is_taken.size == spells.size
  proved require are_in_order(spells)
  claim is_rising(result)
  claim every member in result {
    seed < member < spells.size
      and can_join(spells[member], spells[seed])
      and are_near(spells[seed].point, spells[member].point, criteria.radius)
      and every at in seed + 1..=member {
        not is_taken[at]
          and not carried_to.has(at)
          and (result.has(at) or not spells[at].is_anchor(criteria))
      }
  }

  claim every to in seed + 1..spells.size {
    every from in seed..to {
      if (from == seed or result.has(from))
          and are_successive(spells, from, to, criteria)
          and spells[to].start - spells[from].end <= criteria.max_gap
          and are_near(spells[seed].point, spells[to].point, criteria.radius)
          and every at in from + 1..=to { not is_taken[at] and not carried_to.has(at) } {
        result.has(to)
      }
    }
  }

  var members = List<Int>()
  var pole = Presence(spells[seed].point, spells[seed].end, slip_view(spells[seed]))
  for at in seed + 1..spells.size {
    invariant is_rising(members)

    invariant every passed in seed + 1..at {
      not is_taken[passed]
        and not carried_to.has(passed)
        and (members.has(passed) or not spells[passed].is_anchor(criteria))
    }

    invariant spells[seed].end <= pole.last_seen
      and every member in members { spells[member].end <= pole.last_seen }

    spell = spells[at]
    if is_taken[at] or carried_to.has(at) or pole.lapses_before(spell, criteria) { break }

    is_near = geometry.is_near(spells[seed].point, spell.point, criteria.radius)
    if not is_near and spell.is_anchor(criteria) { break }

    pole.follow(spell, criteria)
    if pole.is_inside and is_near and can_join(spell, spells[seed]) { members.push(at) }
  }

  members
}
