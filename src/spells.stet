// Cuts the log into spells, in each of which the position, the fix and the pole stay the same.
//
// Ignored positions make spells of their own. Those are never measured, but still show where the
// pole went.
//
// A flicker is a loss that's too short to start a new fix, or a lone fixed reading that's off the
// spot. Between two pieces that are too short to be stays, it's passed over, as `lost` would be.
import ./fixes
import ./geometry { Length, Point, Tolerance }
import ./receiver_log { Position, Reading, Signal, is_in_order }
import ./criteria { Criteria }
import ./slips
import ./stretches { Stretch }
import ./trips

part proofs/runs

// What's wrong with a spell's own readings, so that it can't be a measurement.
pub type Defect = not_fixed | too_short | weak_signal

// A spell in an ignored slip is set aside from its visit if a fix was carried to it.
pub type Slipped = within_visit | aside

// A walk is a series of very short spells. If a spell is :not_fixed, `fix` is the one before it.
pub data Spell {
  first: Size,  // This and `last` are indexes of the log's readings.
  last: Size,
  start: Moment,
  end: Moment,
  readings: Size,  // This leaves out any flickers.
  fix: Int,
  point: Point,
  first_point: Point,  // This and `last_point` are where those two readings lay.
  last_point: Point,
  pole: Length,
  defect: Defect?,
  is_scattered: Bool,  // Fewer than a quarter of its strong readings agree with `point`.
  is_ignored: Bool,
  stands_for_a_stay: Bool = false,  // It's a piece of one that a stretch or a slip divided.
  slip: Slipped? = none,
}

pub fn Spell.duration(self) -> Duration { @end - @start }
pub fn Spell.is_usable(self) -> Bool { @defect is none and not @is_ignored }
pub fn Spell.is_fixed(self) -> Bool { @defect != :not_fixed }

pub fn Spell.is_stay(self, criteria: Criteria) -> Bool {
  @duration() >= criteria.min_stay or @stands_for_a_stay
}

pub fn Spell.is_aside(self) -> Bool { @slip == :aside }

pub fn Spell.is_fixed_stay(self, criteria: Criteria) -> Bool { @is_fixed() and @is_stay(criteria) }

// An anchor is a fixed stay that isn't part of an ignored slip. Visits and carryings go from one
// anchor to the next.
pub fn Spell.is_anchor(self, criteria: Criteria) -> Bool {
  @is_fixed_stay(criteria) and @slip is none
}

// Whether it's an anchor that isn't ignored, and lasts `min_stay` by itself.
pub fn Spell.is_kept_stay(self, criteria: Criteria) -> Bool {
  @is_anchor(criteria) and not @is_ignored and @duration() >= criteria.min_stay
}

// This is `is_usable` as the claims say it, so that one mistake can't change both.
pub spec fn can_be_measured(spell: Spell) -> Bool { spell.defect is none and not spell.is_ignored }

// Whether the spell is a true account of its stretch of the log.
pub spec fn is_logged(spell: Spell, readings: [Reading], min_stay: Duration) -> Bool {
  spell.first <= spell.last < readings.size
    and spell.start == readings[spell.first].time
    and spell.end == readings[spell.last].time
    and readings[spell.first].position?.ground == spell.first_point
    and readings[spell.last].position?.ground == spell.last_point
    and (readings[spell.first].status is :fixed) == spell.is_fixed()
    and (readings[spell.last].status is :fixed) == spell.is_fixed()
    and every at in spell.first..=spell.last {
      spell.is_fixed() or readings[at].position is none or readings[at].status is not :fixed
    }
    and (not spell.is_usable() or spell.end - spell.start >= min_stay)
    and is_observed(spell, readings)
}

// Whether each of the spell's coordinates is that of one of its readings, which is fixed if it is.
spec fn is_observed(spell: Spell, readings: [Reading]) -> Bool {
  any at in spell.first..=spell.last { ground_at(at, spell, readings)?.east == spell.point.east }
    and any at in spell.first..=spell.last {
      ground_at(at, spell, readings)?.north == spell.point.north
    }
    and any at in spell.first..=spell.last {
      ground_at(at, spell, readings)?.height == spell.point.height
    }
}

spec fn ground_at(at: Int, spell: Spell, readings: [Reading]) -> Point? {
  reading = try readings.get(at)
  if (reading.status is :fixed) == spell.is_fixed() { reading.position?.ground } else { none }
}

// Whether none of the positions from the spell's first reading to its last is in a stretch.
pub spec fn is_clear_of(spell: Spell, ignored: [Stretch], readings: [Reading]) -> Bool {
  every at, reading in readings {
    if spell.first <= at <= spell.last and reading.position is not none {
      not stretches.is_in_any(reading, ignored)
    }
  }
}

// Whether each spell comes after those before it, and shares no reading with them.
pub spec fn are_in_order(spells: [Spell]) -> Bool {
  every later, spell in spells {
    spell.first <= spell.last
      and spell.start <= spell.end
      and every earlier in 0..later { precedes(spells[earlier], spell) }
  }
}

pub spec fn precedes(a: Spell, b: Spell) -> Bool {
  a.last < b.first and a.end <= b.start and a.fix <= b.fix
}

// Whether a fixed spell's number differs from a later one's only if a fresh start lies between
// them.
pub spec fn change_only_at_fresh_starts(
  spells: [Spell],
  readings: [Reading],
  min_loss: Duration,
) -> Bool {
  every a in spells {
    every b in spells {
      if a.is_fixed() and a.last < b.first and a.fix != b.fix {
        fixes.is_broken(readings, a.last, b.first, min_loss)
      }
    }
  }
}

spec fn span_no_fresh_start(spells: [Spell], readings: [Reading], min_loss: Duration) -> Bool {
  every a in spells {
    every b in spells {
      if a.is_fixed() and b.is_fixed() and a.fix == b.fix {
        not fixes.is_broken(readings, a.first, b.last, min_loss)
      }
    }
  }
}

// Whether no stretch has left its mark on any of the spells.
pub spec fn are_untouched(spells: [Spell]) -> Bool {
  every spell in spells {
    not spell.is_ignored and not spell.stands_for_a_stay and spell.slip is none
  }
}

// A reading that has a position.
data Sample {
  at: Size,
  time: Moment,
  fix: Int,
  is_fixed: Bool,
  is_strong: Bool,
  is_ignored: Bool,
  is_in_stay: Bool,
  position: Position,
}

// The log, with what's known of each reading. `is_in_stay` marks those in a spell that lasts
// `min_stay` without passing over a flicker.
data Source { readings: [Reading], numbers: [Int], is_ignored: [Bool], is_in_stay: [Bool] }
  where numbers.size == readings.size,
    is_ignored.size == readings.size,
    is_in_stay.size == readings.size

// A spell that's still growing. The sums give its centre so far.
type Run { samples: List<Sample> = [], east: Int = 0, north: Int = 0, height: Int = 0 }

pub fn find(readings: [Reading], criteria: Criteria, ignored: [Stretch] = []) -> List<Spell> {
  proved require is_in_order(readings)
  claim are_in_order(result)
  claim every spell in result { is_logged(spell, readings, criteria.min_stay) }

  // No position is left out.
  claim every at, reading in readings {
    reading.position is none or any spell in result { spell.first <= at <= spell.last }
  }

  // An ignored position is only ever in an ignored spell, which isn't usable.
  claim every spell in result { spell.is_ignored != is_clear_of(spell, ignored, readings) }
  claim every spell in result { not (spell.is_ignored and spell.is_usable()) }
  claim if ignored.is_empty() { are_untouched(result) }

  // A good fix is never taken for a slip.
  claim every spell in result {
    if spell.is_usable() { spell.is_anchor(criteria) }
  }

  claim change_only_at_fresh_starts(result, readings, criteria.min_loss)

  // And one number never reaches across a fresh start, within a spell or from one to another.
  claim span_no_fresh_start(result, readings, criteria.min_loss)

  // The fixes are numbered from the whole log. Otherwise a stretch could hide a reset, or join two
  // flickers into one long loss.
  numbers = fixes.number(readings, criteria.min_loss)
  pieces = divide(readings, numbers, stretches.cover(ignored, readings), criteria)
  prove change_only_at_fresh_starts(pieces, readings, criteria.min_loss)
  prove span_no_fresh_start(pieces, readings, criteria.min_loss)
  if not pieces.any(piece => piece.is_ignored) { return pieces }

  undivided = divide(readings, numbers, List.filled(readings.size, false), criteria)
  slips.mark(keep_stays(pieces, undivided, criteria), readings, criteria)
}

// A stretch can leave a stay in pieces that are all too short. The pole stood there all the same,
// and without a stay, a note that was made there could go to the stop that the fix was carried
// from.
fn keep_stays(pieces: [Spell], undivided: [Spell], criteria: Criteria) -> List<Spell> {
  claim result.size == pieces.size and every at, spell in result {
    spell == Spell { ..pieces[at], stands_for_a_stay: spell.stands_for_a_stay }
  }

  var kept = copy pieces
  for whole in undivided {
    if not whole.is_stay(criteria) { continue }

    from = pieces.partition_point(piece => piece.last < whole.first)
    to = pieces.partition_point(piece => piece.first <= whole.last)

    // A flicker is a piece too, and mustn't be the one that's chosen.
    longest = pieces[from..to].find_max_by(
      piece => (piece.is_fixed() == whole.is_fixed(), piece.duration())
    ) else panic("every position is in one of the pieces")
    if not pieces[from + longest].is_stay(criteria) {
      kept[from + longest].stands_for_a_stay = true
    }
  }

  kept
}

// The spells that last `min_stay` without passing over a flicker are found first. They're left as
// they are, since joining two could hide a leap between them.
fn divide(
  readings: [Reading],
  numbers: [Int],
  is_ignored: [Bool],
  criteria: Criteria,
) -> List<Spell> {
  require numbers.size == readings.size and is_ignored.size == readings.size
  proved require is_in_order(readings) and numbers.is_sorted()
  claim is_cut(result, readings, numbers, is_ignored, criteria.min_stay)

  unmarked = List.filled(readings.size, false)
  is_in_stay = mark_stays(Source { readings, numbers, is_ignored, is_in_stay: unmarked }, criteria)
  cut(Source { readings, numbers, is_ignored, is_in_stay }, criteria)
}

fn mark_stays(source: Source, criteria: Criteria) -> List<Bool> {
  claim result.size == source.readings.size

  var is_in_stay = List.filled(source.readings.size, false), run = Run {}
  for at in 0..source.readings.size {
    sample = source.sample(at, criteria) else continue
    if run.is_ended_by(sample, criteria) { run = Run {} }
    run.add(sample)

    first = run.samples[0]
    if sample.time - first.time < criteria.min_stay { continue }
    if not is_in_stay[first.at] { is_in_stay[first.at..at].fill(true) }
    is_in_stay[at] = true
  }

  is_in_stay
}

fn cut(source: Source, criteria: Criteria) -> List<Spell> {
  spec readings = source.readings
  proved require is_in_order(readings) and source.numbers.is_sorted()
  claim is_cut(result, readings, source.numbers, source.is_ignored, criteria.min_stay)

  var spells = List<Spell>(), run = Run {}, at = 0
  while at < source.readings.size {
    invariant 0 <= at <= readings.size and are_in_order(spells)
    invariant every spell in spells { is_logged(spell, readings, criteria.min_stay) }
    invariant every spell in spells { has_ends(spell, readings, source.numbers) }
    invariant every spell in spells { is_flagged(spell, readings, source.is_ignored) }
    invariant is_run(run.samples, readings, source.numbers, at)
    invariant is_flagged_run(run.samples, readings, source.is_ignored, at)
    invariant every spell in spells { run.samples.size > 0 and spell.last < run.samples[0].at }
    invariant every done in 0..at {
      readings[done].position is none
        or (run.samples.size > 0
          and run.samples[0].at <= done <= run.samples[run.samples.size - 1].at)
        or any spell in spells { spell.first <= done <= spell.last }
    }

    if source.sample(at, criteria) is some(sample) {
      if not run.is_ended_by(sample, criteria) {
        run.add(sample)
      } else if run.after_flicker(at, source, criteria) is some(back) {
        run.add(back)
        at = back.at
      } else {
        spells.push(run.spell(criteria))
        run = Run {}
        run.add(sample)
      }
    }

    at += 1
  }

  if not run.samples.is_empty() { spells.push(run.spell(criteria)) }
  spells
}

fn Source.sample(self, at: Size, criteria: Criteria) -> Sample? {
  reading = @readings[at]
  Sample {
    at,
    time: reading.time,
    fix: @numbers[at],
    is_fixed: reading.status is :fixed,
    is_strong: is_strong(reading.signal, criteria),
    is_ignored: @is_ignored[at],
    is_in_stay: @is_in_stay[at],
    position: try reading.position,
  }
}

fn is_strong(signal: Signal, criteria: Criteria) -> Bool {
  if signal.satellites is some(count) and count < F64(criteria.min_satellites) { return false }
  if signal.pdop is some(pdop) and pdop > criteria.max_pdop { return false }
  if signal.accuracy is some(accuracy) and accuracy > criteria.max_accuracy { return false }
  true
}

fn Run.add(edit self, sample: Sample) {
  @samples.push(sample)
  @east += sample.position.ground.east
  @north += sample.position.ground.north
  @height += sample.position.ground.height
}

fn Run.centre(self) -> Point {
  count = @samples.size
  Point { east: @east / count, north: @north / count, height: @height / count }
}

fn Run.is_ended_by(self, next: Sample, criteria: Criteria) -> Bool {
  last = @samples.last() else return false
  if next.fix != last.fix or next.is_fixed != last.is_fixed { return true }
  if next.is_ignored != last.is_ignored or next.is_in_stay != last.is_in_stay { return true }
  if next.position.pole != last.position.pole or next.time - last.time > criteria.max_gap {
    return true
  }

  not @is_near(next, criteria)
}

fn Run.is_near(self, next: Sample, criteria: Criteria) -> Bool {
  if not next.is_fixed {
    return geometry.is_near(@centre(), next.position.ground, criteria.radius)
  }

  // A satellite height is about twice as noisy as a horizontal position.
  scatter = Tolerance { horizontal: criteria.steady, vertical: 2 * criteria.steady }
  geometry.agree(@centre(), next.position.ground, scatter)
}

// If there's only a flicker at `from`, this returns the sample with which the run goes on.
fn Run.after_flicker(self, from: Size, source: Source, criteria: Criteria) -> Sample? {
  claim if result is some(back) {
    from <= back.at < source.readings.size
      and source.sample(back.at, criteria) == back
      and @samples.last() is some(last)
      and last.is_fixed
      and back.is_fixed
      and back.fix == last.fix
      and not last.is_ignored
      and are_flagged(false, from, back.at + 1, source.readings, source.is_ignored)
  }

  last = try @samples.last()
  if not last.is_fixed or last.is_ignored or last.is_in_stay { return none }

  var has_strayed = false
  for at in from..source.readings.size {
    invariant are_flagged(false, from, at, source.readings, source.is_ignored)

    next = source.sample(at, criteria) else continue
    if not @is_ended_by(next, criteria) { return next }
    if next.is_ignored or trips.shows_trip(source.readings[at], @centre(), criteria.radius) {
      return none
    }

    if next.is_fixed {
      if has_strayed or @is_near(next, criteria) { return none }
      has_strayed = true
    } else if next.is_in_stay and not @is_near(next, criteria) {
      // A long `min_loss` leaves time for a stop without a fix, which has to keep its notes.
      return none
    }
  }

  none
}

fn Run.spell(self, criteria: Criteria) -> Spell {
  claim any each in @samples { each.position.ground.east == result.point.east }
  claim any each in @samples { each.position.ground.north == result.point.north }
  claim any each in @samples { each.position.ground.height == result.point.height }

  first = @samples[0]
  last = @samples[@samples.size - 1]
  strong = @samples.filter(each => each.is_strong)
  is_weak = 2 * strong.size < @samples.size
  defect: Defect? = if not first.is_fixed {
    :not_fixed
  } else if last.time - first.time < criteria.min_stay {
    :too_short
  } else if is_weak {
    :weak_signal
  } else {
    none
  }

  used = if is_weak { @samples[..] } else { strong[..] }
  point = geometry.median(used.map(each => each.position.ground))

  // Each coordinate is a median of its own, so together they may make a point where nothing lay.
  agreeing = strong.count(each => geometry.agree(each.position.ground, point, criteria.tolerance))
  Spell {
    first: first.at,
    last: last.at,
    start: first.time,
    end: last.time,
    readings: @samples.size,
    fix: first.fix,
    point,
    first_point: first.position.ground,
    last_point: last.position.ground,
    pole: first.position.pole,
    defect,
    is_scattered: 4 * agreeing < strong.size,
    is_ignored: first.is_ignored,
  }
}
