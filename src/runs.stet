// A run is a spell that's still growing. This says which readings it takes in, and sums them up.
import ./criteria { Criteria }
import ./geometry { Point, Tolerance }
import ./receiver_log { Position, Reading, Signal }
import ./spells { Defect, Spell }

// The log, with the number of each reading's fix, and whether it's in a stretch.
pub data Source { readings: [Reading], numbers: [Int], is_ignored: [Bool] }
  where numbers.size == readings.size, is_ignored.size == readings.size

// A reading that has a position.
pub data Sample {
  at: Size,
  time: Moment,
  fix: Int,
  is_fixed: Bool,
  is_strong: Bool,
  is_ignored: Bool,
  position: Position,
}

// The sums give its centre so far.
pub type Run {
  pub readonly samples: List<Sample> = [],
  east: Int = 0,
  north: Int = 0,
  height: Int = 0,
}

pub fn Run.new() -> Run { Run {} }

pub fn Source.sample(self, at: Size, criteria: Criteria) -> Sample? {
  reading = @readings[at]
  Sample {
    at,
    time: reading.time,
    fix: @numbers[at],
    is_fixed: reading.status is :fixed,
    is_strong: is_strong(reading.signal, criteria),
    is_ignored: @is_ignored[at],
    position: try reading.position,
  }
}

fn is_strong(signal: Signal, criteria: Criteria) -> Bool {
  if signal.satellites is some(count) and count < F64(criteria.min_satellites) { return false }
  if signal.pdop is some(pdop) and pdop > criteria.max_pdop { return false }
  if signal.accuracy is some(accuracy) and accuracy > criteria.max_accuracy { return false }
  true
}

pub fn Run.add(edit self, sample: Sample) {
  @samples.push(sample)
  @east += sample.position.ground.east
  @north += sample.position.ground.north
  @height += sample.position.ground.height
}

pub fn Run.centre(self) -> Point {
  count = @samples.size
  Point { east: @east / count, north: @north / count, height: @height / count }
}

pub fn Run.is_ended_by(self, next: Sample, criteria: Criteria) -> Bool {
  last = @samples.last() else return false
  if next.fix != last.fix or next.is_fixed != last.is_fixed { return true }
  if next.is_ignored != last.is_ignored { return true }
  if next.position.pole != last.position.pole or next.time - last.time > criteria.max_gap {
    return true
  }

  not @is_near(next, criteria)
}

pub fn Run.is_near(self, next: Sample, criteria: Criteria) -> Bool {
  if not next.is_fixed {
    return geometry.is_near(@centre(), next.position.ground, criteria.radius)
  }

  // A satellite height is about twice as noisy as a horizontal position.
  scatter = Tolerance { horizontal: criteria.steady, vertical: 2 * criteria.steady }
  geometry.agree(@centre(), next.position.ground, scatter)
}

pub fn Run.spell(self, criteria: Criteria) -> Spell {
  claim any each in @samples { each.position.ground.east == result.point.east }
  claim any each in @samples { each.position.ground.north == result.point.north }
  claim any each in @samples { each.position.ground.height == result.point.height }

  first = @samples[0]
  last = @samples[@samples.size - 1]
  strong = @samples.filter(each => each.is_strong)
  is_weak = 2 * strong.size < @samples.size
  defect: Defect? = if not first.is_fixed {
    :not_fixed
  } else if last.time - first.time < criteria.min_stay {
    :too_short
  } else if is_weak {
    :weak_signal
  } else {
    none
  }

  used = if is_weak { @samples[..] } else { strong[..] }
  point = geometry.median(used.map(each => each.position.ground))

  // Each coordinate is a median of its own, so together they may make a point where nothing lay.
  agreeing = strong.count(each => geometry.agree(each.position.ground, point, criteria.tolerance))
  Spell {
    first: first.at,
    last: last.at,
    start: first.time,
    end: last.time,
    readings: @samples.size,
    fix: first.fix,
    point,
    first_point: first.position.ground,
    last_point: last.position.ground,
    pole: first.position.pole,
    defect,
    is_scattered: 4 * agreeing < strong.size,
    is_ignored: first.is_ignored,
  }
}

// Whether each position from `first` up to `end` is ignored just if `flag` is true.
pub spec fn are_flagged(
  flag: Bool,
  first: Int,
  end: Int,
  readings: [Reading],
  is_ignored: [Bool],
) -> Bool {
  is_ignored.size == readings.size and every at, reading in readings {
    if first <= at < end and reading.position is not none { is_ignored[at] == flag }
  }
}
