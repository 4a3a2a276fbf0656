// Positions on a flat grid, in whole millimetres, so that comparing them is exact.
part proofs/centre

// This is 100,000 km, which leaves room for an easting that begins with its zone's number.
pub const max_coordinate = 100_000_000_000

pub type Coordinate = Int where -max_coordinate <= it <= max_coordinate
pub type Length = Int where 0 <= it <= max_coordinate
pub data Point { east: Coordinate, north: Coordinate, height: Coordinate }
pub data Tolerance { horizontal: Length, vertical: Length }

type Metres = Decimal(3)

pub fn metres(millimetres: Int) -> Text { Metres.units(millimetres).text() }

fn squared_distance(a: Point, b: Point) -> i128 {
  east = i128(a.east - b.east)
  north = i128(a.north - b.north)
  east * east + north * north
}

pub fn is_near(a: Point, b: Point, radius: Length) -> Bool {
  claim result == are_near(a, b, radius)

  squared_distance(a, b) <= i128(radius) * i128(radius)
}

// Whether `point` is nearer to `to` than to `than`, horizontally. A tie isn't nearer.
pub fn is_nearer(point: Point, to: Point, than: Point) -> Bool {
  claim result == lies_nearer(point, to, than)

  squared_distance(point, to) < squared_distance(point, than)
}

pub fn agree(a: Point, b: Point, tolerance: Tolerance) -> Bool {
  claim result == are_within(a, b, tolerance)

  is_near(a, b, tolerance.horizontal) and (a.height - b.height).abs() <= tolerance.vertical
}

pub spec fn is_in_circle(east: Int, north: Int, radius: Int) -> Bool {
  east * east + north * north <= radius * radius
}

pub spec fn are_near(a: Point, b: Point, radius: Int) -> Bool {
  is_in_circle(a.east - b.east, a.north - b.north, radius)
}

pub spec fn lies_nearer(point: Point, to: Point, than: Point) -> Bool {
  (east, north) = (point.east - to.east, point.north - to.north)
  (other_east, other_north) = (point.east - than.east, point.north - than.north)
  east * east + north * north < other_east * other_east + other_north * other_north
}

pub spec fn are_within(a: Point, b: Point, tolerance: Tolerance) -> Bool {
  is_in_circle(a.east - b.east, a.north - b.north, tolerance.horizontal)
    and -tolerance.vertical <= a.height - b.height <= tolerance.vertical
}

// The horizontal distance, to the nearest millimetre. It's for showing, and not for deciding.
pub fn distance(a: Point, b: Point) -> Int {
  F64(a.east - b.east).hypot(F64(a.north - b.north)).round().to_int()
    else panic("coordinates are bounded, so their distance is too")
}

// Whether `value` is the mean of `values`, to the nearest millimetre.
spec fn is_mean_of(value: Int, values: [Coordinate]) -> Bool {
  -values.size <= 2 * (value * values.size - values.sum()) <= values.size
}

pub spec fn is_centre_of(centre: Point, points: [Point]) -> Bool {
  is_mean_of(centre.east, points.map(point => point.east))
    and is_mean_of(centre.north, points.map(point => point.north))
    and is_mean_of(centre.height, points.map(point => point.height))
}

fn mean_of(values: [Coordinate]) -> Coordinate {
  require not values.is_empty()
  claim is_mean_of(result, values)

  (2 * values.sum() + values.size).floor_div(2 * values.size)
}

pub fn mean(points: [Point]) -> Point {
  require not points.is_empty()
  claim is_centre_of(result, points)

  Point {
    east: mean_of(points.map(point => point.east)),
    north: mean_of(points.map(point => point.north)),
    height: mean_of(points.map(point => point.height)),
  }
}

// Takes the lower of two middle values, since the value between them was never observed.
pub fn median(points: [Point]) -> Point {
  require not points.is_empty()
  claim any point in points { point.east == result.east }
  claim any point in points { point.north == result.north }
  claim any point in points { point.height == result.height }

  middle = (points.size - 1) / 2
  Point {
    east: points.map(point => point.east).sorted()[middle],
    north: points.map(point => point.north).sorted()[middle],
    height: points.map(point => point.height).sorted()[middle],
  }
}
