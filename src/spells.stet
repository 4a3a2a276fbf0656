// Cuts the log into spells, in each of which the position, the fix and the pole stay the same.
import ./fixes
import ./geometry { Length, Point, Tolerance }
import ./receiver_log { Position, Reading, Signal }
import ./criteria { Criteria }

// Why a spell can't be a measurement.
pub type Defect = not_fixed | too_short | weak_signal

// A walk is a series of very short spells. If a spell is :not_fixed, `fix` is the one before it.
pub data Spell {
  start: Moment,
  end: Moment,
  readings: Size,
  fix: Int,
  point: Point,
  pole: Length,
  defect: Defect?,
}

pub fn Spell.duration(self) -> Duration { @end - @start }
pub fn Spell.is_usable(self) -> Bool { @defect is none }
pub fn Spell.is_fixed(self) -> Bool { @defect != :not_fixed }

// A reading that has a position.
data Sample { time: Moment, fix: Int, is_fixed: Bool, is_strong: Bool, position: Position }

// A spell that's still growing. The sums give its centre so far.
type Run { samples: List<Sample> = [], east: Int = 0, north: Int = 0, height: Int = 0 }

pub fn find(readings: [Reading], criteria: Criteria) -> List<Spell> {
  numbers = fixes.number(readings, criteria.min_loss)
  var spells = List<Spell>(), run = Run {}
  for at, reading in readings {
    position = reading.position else continue
    sample = Sample {
      time: reading.time,
      fix: numbers[at],
      is_fixed: reading.status is :fixed,
      is_strong: is_strong(reading.signal, criteria),
      position,
    }

    if run.is_ended_by(sample, criteria) {
      spells.push(run.spell(criteria))
      run = Run {}
    }

    run.add(sample)
  }

  if not run.samples.is_empty() { spells.push(run.spell(criteria)) }
  spells
}

fn is_strong(signal: Signal, criteria: Criteria) -> Bool {
  if signal.satellites is some(count) and count < F64(criteria.min_satellites) { return false }
  if signal.pdop is some(pdop) and pdop > criteria.max_pdop { return false }
  if signal.accuracy is some(accuracy) and accuracy > criteria.max_accuracy { return false }
  true
}

fn Run.add(edit self, sample: Sample) {
  @samples.push(sample)
  @east += sample.position.ground.east
  @north += sample.position.ground.north
  @height += sample.position.ground.height
}

fn Run.is_ended_by(self, next: Sample, criteria: Criteria) -> Bool {
  last = @samples.last() else return false
  if next.fix != last.fix or next.is_fixed != last.is_fixed { return true }
  if next.position.pole != last.position.pole or next.time - last.time > criteria.max_gap {
    return true
  }

  count = @samples.size
  centre = Point { east: @east / count, north: @north / count, height: @height / count }
  if not next.is_fixed {
    return not geometry.is_near(centre, next.position.ground, criteria.radius)
  }

  // A satellite height is about twice as noisy as a horizontal position.
  scatter = Tolerance { horizontal: criteria.steady, vertical: 2 * criteria.steady }
  not geometry.agree(centre, next.position.ground, scatter)
}

fn Run.spell(self, criteria: Criteria) -> Spell {
  first = @samples[0]
  last = @samples[@samples.size - 1]
  strong = @samples.filter(each => each.is_strong)
  is_weak = 2 * strong.size < @samples.size
  defect: Defect? = if not first.is_fixed {
    :not_fixed
  } else if last.time - first.time < criteria.min_stay {
    :too_short
  } else if is_weak {
    :weak_signal
  } else {
    none
  }

  used = if is_weak { @samples[..] } else { strong[..] }
  Spell {
    start: first.time,
    end: last.time,
    readings: @samples.size,
    fix: first.fix,
    point: geometry.median(used.map(each => each.position.ground)),
    pole: first.position.pole,
    defect,
  }
}
