// Decides whether the independent fixes on one marker confirm it.
import ./geometry { Point, Tolerance, agree, are_within, is_centre_of }

part proofs/tally

// What one unbroken fix says of a marker. If it gave answers that disagree, it isn't steady, and
// then it counts against a majority but can't be part of one.
pub data Measurement { fix: Int, point: Point, is_steady: Bool = true }

pub type Quorum = Int where it >= 2, "a marker needs at least 2 fixes"

pub type Verdict =
  | confirmed(point: Point, accepted: List<Measurement>)
  | too_few  // The fixes agree, but there aren't enough of them.
  | disputed
  | held_back(point: Point, accepted: List<Measurement>, hold: Hold)

// Why a marker isn't confirmed, though its own fixes would do so.
pub type Hold = unnoted_conflict | same_place(other_marker: Text)

// What the marker's own fixes say, which is all that `judge` looks at.
pub fn Verdict.without_hold(self) -> Verdict {
  if self is :held_back(point, accepted, _) { :confirmed(point, accepted) } else { self }
}

pub spec fn are_independent(measurements: [Measurement]) -> Bool {
  every b in 0..measurements.size {
    every a in 0..b { measurements[a].fix != measurements[b].fix }
  }
}

pub spec fn all_agree(measurements: [Measurement], tolerance: Tolerance) -> Bool {
  every a in measurements {
    a.is_steady and every b in measurements { are_within(a.point, b.point, tolerance) }
  }
}

// `objections` is how many of the remaining candidates disagree with this one.
data Candidate { measurement: Measurement, objections: Int }

fn count_objections(point: Point, candidates: [Candidate], tolerance: Tolerance) -> Int {
  claim result == objections_to(point, candidates, tolerance)

  candidates.count(other => not agree(point, other.measurement.point, tolerance))
}

// Only the dropped candidates' objections are counted again, which keeps the search quadratic.
fn drop_worst(candidates: [Candidate], worst: Int, tolerance: Tolerance) -> List<Candidate> {
  proved require are_tallied(candidates, tolerance)
  claim are_tallied(result, tolerance)
  claim if are_independent(candidates.map(each => each.measurement)) {
    are_independent(result.map(each => each.measurement))
  }

  claim every kept in result {
    any each in candidates { each.measurement == kept.measurement }
  }

  dropped = candidates.filter(each => each.objections == worst)
  kept = candidates.filter(each => each.objections != worst)
  recounted = kept.map(each => Candidate {
    ..each,
    objections: each.objections - count_objections(each.measurement.point, dropped, tolerance),
  })

  prove every at, each in kept {
    recounted[at].objections == objections_to(each.measurement.point, recounted, tolerance)
  } by {
    objections_split(each.measurement.point, candidates, worst, tolerance)
    same_objections(each.measurement.point, kept, recounted, tolerance)
  }

  recounted
}

// Drops the measurements that disagree with the most others, until the rest all agree. Those that
// tie are dropped together, so the order of the fixes never chooses between them.
fn agreeing_core(measurements: [Measurement], tolerance: Tolerance) -> List<Measurement> {
  claim all_agree(result, tolerance)
  claim every kept in result { measurements.has(kept) }
  claim if are_independent(measurements) { are_independent(result) }
  claim if all_agree(measurements, tolerance) { result == measurements }

  steady = measurements.filter(each => each.is_steady)
  var candidates = steady.map(measurement => Candidate {
    measurement,
    objections: steady.count(other => not agree(measurement.point, other.point, tolerance)),
  })

  while candidates.map(each => each.objections).max() is some(worst) and worst > 0 {
    invariant are_tallied(candidates, tolerance)
    invariant if are_independent(measurements) {
      are_independent(candidates.map(each => each.measurement))
    }

    invariant every each in candidates { steady.has(each.measurement) }

    // Someone objects, so this isn't the case in which they all agree.
    prove not all_agree(measurements, tolerance) by {
      prove any each in candidates {
        any other in candidates {
          not are_within(each.measurement.point, other.measurement.point, tolerance)
        }
      }
    }

    candidates = drop_worst(candidates, worst, tolerance)
  }

  candidates.map(each => each.measurement)
}

// A rival is a rejected measurement, together with the other rejected ones that agree with it.
fn outnumbers_rivals(accepted: Size, rejected: [Measurement], tolerance: Tolerance) -> Bool {
  rejected.all(
    rival => 2 * rejected.count(other => agree(rival.point, other.point, tolerance)) <= accepted
  )
}

pub fn judge(measurements: [Measurement], tolerance: Tolerance, quorum: Quorum) -> Verdict {
  proved require are_independent(measurements)
  claim result is not :held_back(_, _, _)
  claim if result is :confirmed(_, accepted) {
    accepted.size >= quorum
      and are_independent(accepted)
      and all_agree(accepted, tolerance)
      and every each in accepted { measurements.has(each) }
      and 2 * accepted.size > measurements.size
  }

  claim if result is :confirmed(point, accepted) {
    is_centre_of(point, accepted.map(each => each.point))
  }

  // The accepted point is never out between clusters. The extra millimetre is for rounding.
  claim if result is :confirmed(point, accepted) {
    every each in accepted {
      geometry.is_in_circle(
        point.east - each.point.east,
        point.north - each.point.north,
        tolerance.horizontal + 1,
      ) and (point.height - each.point.height).abs() <= tolerance.vertical
    }
  }

  claim if result is :confirmed(_, accepted) {
    every rival in measurements {
      accepted.has(rival)
        or 2 * measurements.count(
          other => not accepted.has(other) and are_within(rival.point, other.point, tolerance)
        ) <= accepted.size
    }
  }

  claim if all_agree(measurements, tolerance) and measurements.size >= quorum {
    result is :confirmed(_, accepted) and accepted == measurements
  }

  accepted = agreeing_core(measurements, tolerance)
  if accepted.size == measurements.size and accepted.size < quorum { return :too_few }

  rejected = measurements.filter(each => not accepted.has(each))
  has_majority = accepted.size >= quorum and 2 * accepted.size > measurements.size
  if not has_majority or not outnumbers_rivals(accepted.size, rejected, tolerance) {
    return :disputed
  }

  points = accepted.map(each => each.point)
  centre = geometry.mean(points)
  prove every each in accepted {
    geometry.is_in_circle(
      centre.east - each.point.east,
      centre.north - each.point.north,
      tolerance.horizontal + 1,
    ) and (centre.height - each.point.height).abs() <= tolerance.vertical
  } by {
    geometry.centre_is_close(centre, points, each.point, tolerance)
  }

  :confirmed(centre, accepted)
}
