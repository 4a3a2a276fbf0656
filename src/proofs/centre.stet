// Why the mean of some points is close to anything that they're all close to.
part of geometry

proof fn root_keeps_order(a: Int, b: Int) {
  require b >= 0, a * a <= b * b
  claim a <= b
}

proof fn triangle_inequality(x1: Int, y1: Int, r1: Int, x2: Int, y2: Int, r2: Int) {
  require r1 >= 0, r2 >= 0, is_in_circle(x1, y1, r1), is_in_circle(x2, y2, r2)
  claim is_in_circle(x1 + x2, y1 + y2, r1 + r2)

  spec dot = x1 * x2 + y1 * y2
  spec cross = x1 * y2 - y1 * x2
  product_grows(x1 * x1 + y1 * y1, x2 * x2 + y2 * y2, r1 * r1, r2 * r2)
  prove cross * cross >= 0
  root_keeps_order(dot, r1 * r2)
}

proof fn sum_is_close(points: [Point], other: Point, tolerance: Tolerance) {
  require every point in points { are_within(point, other, tolerance) }
  claim is_in_circle(
    points.map(point => point.east).sum() - points.size * other.east,
    points.map(point => point.north).sum() - points.size * other.north,
    points.size * tolerance.horizontal,
  )
  claim (points.map(point => point.height).sum() - points.size * other.height).abs()
    <= points.size * tolerance.vertical

  if points.last() is some(last) {
    spec rest = points[..points.size - 1]
    sum_is_close(rest, other, tolerance)
    triangle_inequality(
      rest.map(point => point.east).sum() - rest.size * other.east,
      rest.map(point => point.north).sum() - rest.size * other.north,
      rest.size * tolerance.horizontal,
      last.east - other.east,
      last.north - other.north,
      tolerance.horizontal,
    )
  }
}

proof fn rounding_is_small(x: Int, y: Int, n: Int) {
  require -n <= 2 * x <= n, -n <= 2 * y <= n
  claim is_in_circle(x, y, n)
}

pub proof fn centre_is_close(centre: Point, points: [Point], other: Point, tolerance: Tolerance) {
  require points.size > 0, is_centre_of(centre, points)
  require every point in points { are_within(point, other, tolerance) }
  claim is_in_circle(centre.east - other.east, centre.north - other.north, tolerance.horizontal + 1)
  claim (centre.height - other.height).abs() <= tolerance.vertical

  spec n = points.size
  spec east = points.map(point => point.east).sum()
  spec north = points.map(point => point.north).sum()
  sum_is_close(points, other, tolerance)
  rounding_is_small(centre.east * n - east, centre.north * n - north, n)
  triangle_inequality(
    east - n * other.east,
    north - n * other.north,
    n * tolerance.horizontal,
    centre.east * n - east,
    centre.north * n - north,
    n,
  )
}
