// Cuts the log into spells, in each of which the position, the fix and the pole stay the same.
//
// Ignored positions make spells of their own. Those are never measured, but still show where the
// pole went.
import ./fixes
import ./geometry { Length, Point, Tolerance }
import ./receiver_log { Position, Reading, Signal, is_in_order }
import ./criteria { Criteria }
import ./stretches { Stretch }

part proofs/runs

// Why a spell can't be a measurement.
pub type Defect = not_fixed | ignored | too_short | weak_signal

// A walk is a series of very short spells. If a spell is :not_fixed, `fix` is the one before it.
pub data Spell {
  first: Size,  // This and `last` are indexes of the log's readings.
  last: Size,
  start: Moment,
  end: Moment,
  readings: Size,
  fix: Int,
  point: Point,
  first_point: Point,  // This and `last_point` are where those two readings lay.
  last_point: Point,
  pole: Length,
  defect: Defect?,
  is_ignored: Bool,
  stands_for_a_stay: Bool = false,  // It's the longest piece of one that a stretch divided.
}

pub fn Spell.duration(self) -> Duration { @end - @start }
pub fn Spell.is_usable(self) -> Bool { @defect is none }
pub fn Spell.is_fixed(self) -> Bool { @defect != :not_fixed }

pub fn Spell.is_stay(self, criteria: Criteria) -> Bool {
  @duration() >= criteria.min_stay or @stands_for_a_stay
}

pub fn Spell.is_fixed_stay(self, criteria: Criteria) -> Bool { @is_fixed() and @is_stay(criteria) }

// Whether the spell is a true account of its stretch of the log.
pub spec fn is_logged(spell: Spell, readings: [Reading], min_stay: Duration) -> Bool {
  spell.first <= spell.last < readings.size
    and spell.start == readings[spell.first].time
    and spell.end == readings[spell.last].time
    and readings[spell.first].position?.ground == spell.first_point
    and readings[spell.last].position?.ground == spell.last_point
    and every at in spell.first..=spell.last {
      readings[at].position is none or (readings[at].status is :fixed) == spell.is_fixed()
    }
    and (not spell.is_usable() or spell.end - spell.start >= min_stay)
    and is_observed(spell.point, readings, spell.first, spell.last)
}

// Whether each of the point's coordinates is that of one of these readings.
spec fn is_observed(point: Point, readings: [Reading], first: Size, last: Size) -> Bool {
  last < readings.size
    and any at in first..=last { readings[at].position?.ground.east == point.east }
    and any at in first..=last { readings[at].position?.ground.north == point.north }
    and any at in first..=last { readings[at].position?.ground.height == point.height }
}

// Whether none of the positions from the spell's first reading to its last is in a stretch.
pub spec fn is_clear_of(spell: Spell, ignored: [Stretch], readings: [Reading]) -> Bool {
  every at, reading in readings {
    if spell.first <= at <= spell.last and reading.position is not none {
      not stretches.is_in_any(reading, ignored)
    }
  }
}

// Whether each spell comes after those before it, and shares no reading with them.
pub spec fn are_in_order(spells: [Spell]) -> Bool {
  every later, spell in spells {
    spell.first <= spell.last
      and spell.start <= spell.end
      and every earlier in 0..later { precedes(spells[earlier], spell) }
  }
}

pub spec fn precedes(a: Spell, b: Spell) -> Bool {
  a.last < b.first and a.end <= b.start and a.fix <= b.fix
}

// Whether a fixed spell's number differs from a later one's only if a fresh start lies between
// them.
pub spec fn change_only_at_fresh_starts(
  spells: [Spell],
  readings: [Reading],
  min_loss: Duration,
) -> Bool {
  every a in spells {
    every b in spells {
      if a.is_fixed() and a.last < b.first and a.fix != b.fix {
        fixes.is_broken(readings, a.last, b.first, min_loss)
      }
    }
  }
}

// Whether no stretch has left its mark on any of the spells.
pub spec fn are_untouched(spells: [Spell]) -> Bool {
  every spell in spells { not spell.is_ignored and not spell.stands_for_a_stay }
}

// A reading that has a position.
data Sample {
  at: Size,
  time: Moment,
  fix: Int,
  is_fixed: Bool,
  is_strong: Bool,
  is_ignored: Bool,
  position: Position,
}

// A spell that's still growing. The sums give its centre so far.
type Run { samples: List<Sample> = [], east: Int = 0, north: Int = 0, height: Int = 0 }

pub fn find(readings: [Reading], criteria: Criteria, ignored: [Stretch] = []) -> List<Spell> {
  proved require is_in_order(readings)
  claim are_in_order(result)
  claim every spell in result { is_logged(spell, readings, criteria.min_stay) }

  // No position is left out.
  claim every at, reading in readings {
    reading.position is none or any spell in result { spell.first <= at <= spell.last }
  }

  // An ignored position is only ever in an ignored spell, which isn't usable.
  claim every spell in result { spell.is_ignored != is_clear_of(spell, ignored, readings) }
  claim every spell in result { not (spell.is_ignored and spell.is_usable()) }
  claim if ignored.is_empty() { are_untouched(result) }

  claim change_only_at_fresh_starts(result, readings, criteria.min_loss)

  // And one number never reaches across a fresh start, within a spell or from one to another.
  claim every a in result {
    every b in result {
      if a.is_fixed() and b.is_fixed() and a.fix == b.fix {
        not fixes.is_broken(readings, a.first, b.last, criteria.min_loss)
      }
    }
  }

  // The fixes are numbered from the whole log. Otherwise a stretch could hide a reset, or join two
  // flickers into one long loss.
  numbers = fixes.number(readings, criteria.min_loss)
  pieces = cut(readings, numbers, stretches.cover(ignored, readings), criteria)
  if not pieces.any(piece => piece.is_ignored) { return pieces }

  undivided = cut(readings, numbers, List.filled(readings.size, false), criteria)
  keep_stays(pieces, undivided, criteria)
}

// A stretch can leave a stay in pieces that are all too short. The pole stood there all the same,
// and without a stay, a note that was made there could go to the stop that the fix was carried
// from.
fn keep_stays(pieces: [Spell], undivided: [Spell], criteria: Criteria) -> List<Spell> {
  claim result.size == pieces.size and every at, spell in result {
    spell == Spell { ..pieces[at], stands_for_a_stay: spell.stands_for_a_stay }
  }

  var kept = copy pieces
  for whole in undivided {
    if not whole.is_stay(criteria) { continue }

    from = pieces.partition_point(piece => piece.last < whole.first)
    to = pieces.partition_point(piece => piece.first <= whole.last)
    longest = pieces[from..to].find_max_by(piece => piece.duration())
      else panic("every position is in one of the pieces")
    if not pieces[from + longest].is_stay(criteria) {
      kept[from + longest].stands_for_a_stay = true
    }
  }

  kept
}

fn cut(readings: [Reading], numbers: [Int], is_ignored: [Bool], criteria: Criteria) -> List<Spell> {
  require numbers.size == readings.size and is_ignored.size == readings.size
  proved require is_in_order(readings) and numbers.is_sorted()
  claim are_in_order(result)
  claim every spell in result { is_logged(spell, readings, criteria.min_stay) }
  claim every spell in result { has_ends(spell, readings, numbers) }
  claim every spell in result { is_flagged(spell, readings, is_ignored) }
  claim every at, reading in readings {
    reading.position is none or any spell in result { spell.first <= at <= spell.last }
  }

  var spells = List<Spell>(), run = Run {}
  for at, reading in readings {
    invariant are_in_order(spells)
    invariant every spell in spells { is_logged(spell, readings, criteria.min_stay) }
    invariant every spell in spells { has_ends(spell, readings, numbers) }
    invariant every spell in spells { is_flagged(spell, readings, is_ignored) }
    invariant is_run(run.samples, readings, numbers, at)
    invariant is_flagged_run(run.samples, readings, is_ignored, at)
    invariant every spell in spells { run.samples.size > 0 and spell.last < run.samples[0].at }
    invariant every done in 0..at {
      readings[done].position is none
        or (run.samples.size > 0
          and run.samples[0].at <= done <= run.samples[run.samples.size - 1].at)
        or any spell in spells { spell.first <= done <= spell.last }
    }

    position = reading.position else continue
    sample = Sample {
      at,
      time: reading.time,
      fix: numbers[at],
      is_fixed: reading.status is :fixed,
      is_strong: is_strong(reading.signal, criteria),
      is_ignored: is_ignored[at],
      position,
    }

    if run.is_ended_by(sample, criteria) {
      spells.push(run.spell(criteria))
      run = Run {}
    }

    run.add(sample)
  }

  if not run.samples.is_empty() { spells.push(run.spell(criteria)) }
  spells
}

fn is_strong(signal: Signal, criteria: Criteria) -> Bool {
  if signal.satellites is some(count) and count < F64(criteria.min_satellites) { return false }
  if signal.pdop is some(pdop) and pdop > criteria.max_pdop { return false }
  if signal.accuracy is some(accuracy) and accuracy > criteria.max_accuracy { return false }
  true
}

fn Run.add(edit self, sample: Sample) {
  @samples.push(sample)
  @east += sample.position.ground.east
  @north += sample.position.ground.north
  @height += sample.position.ground.height
}

fn Run.is_ended_by(self, next: Sample, criteria: Criteria) -> Bool {
  last = @samples.last() else return false
  if next.fix != last.fix or next.is_fixed != last.is_fixed { return true }
  if next.is_ignored != last.is_ignored { return true }
  if next.position.pole != last.position.pole or next.time - last.time > criteria.max_gap {
    return true
  }

  count = @samples.size
  centre = Point { east: @east / count, north: @north / count, height: @height / count }
  if not next.is_fixed {
    return not geometry.is_near(centre, next.position.ground, criteria.radius)
  }

  // A satellite height is about twice as noisy as a horizontal position.
  scatter = Tolerance { horizontal: criteria.steady, vertical: 2 * criteria.steady }
  not geometry.agree(centre, next.position.ground, scatter)
}

fn Run.spell(self, criteria: Criteria) -> Spell {
  claim any each in @samples { each.position.ground.east == result.point.east }
  claim any each in @samples { each.position.ground.north == result.point.north }
  claim any each in @samples { each.position.ground.height == result.point.height }

  first = @samples[0]
  last = @samples[@samples.size - 1]
  strong = @samples.filter(each => each.is_strong)
  is_weak = 2 * strong.size < @samples.size
  defect: Defect? = if not first.is_fixed {
    :not_fixed
  } else if first.is_ignored {
    :ignored
  } else if last.time - first.time < criteria.min_stay {
    :too_short
  } else if is_weak {
    :weak_signal
  } else {
    none
  }

  used = if is_weak { @samples[..] } else { strong[..] }
  Spell {
    first: first.at,
    last: last.at,
    start: first.time,
    end: last.time,
    readings: @samples.size,
    fix: first.fix,
    point: geometry.median(used.map(each => each.position.ground)),
    first_point: first.position.ground,
    last_point: last.position.ground,
    pole: first.position.pole,
    defect,
    is_ignored: first.is_ignored,
  }
}
