// Why each candidate's count of objections stays right as others are dropped.
part of consensus

spec fn objections_to(point: Point, candidates: [Candidate], tolerance: Tolerance) -> Int {
  candidates.count(other => not are_within(point, other.measurement.point, tolerance))
}

spec fn are_tallied(candidates: [Candidate], tolerance: Tolerance) -> Bool {
  every each in candidates {
    each.objections == objections_to(each.measurement.point, candidates, tolerance)
  }
}

proof fn objections_split(point: Point, all: [Candidate], worst: Int, tolerance: Tolerance) {
  claim objections_to(point, all, tolerance)
    == objections_to(point, all.filter(each => each.objections == worst), tolerance)
      + objections_to(point, all.filter(each => each.objections != worst), tolerance)
}

proof fn same_objections(point: Point, a: [Candidate], b: [Candidate], tolerance: Tolerance) {
  require a.size == b.size, every at in 0..a.size { a[at].measurement == b[at].measurement }
  claim objections_to(point, a, tolerance) == objections_to(point, b, tolerance)

  if a.size > 0 {
    same_objections(point, a[..a.size - 1], b[..b.size - 1], tolerance)
  }
}
