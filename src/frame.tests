fn place(latitude: F64, longitude: F64) -> Degrees { Degrees { latitude, longitude } }

fn rounded(metres: F64) -> Int {
  (metres * 1000.0).round().to_int() else panic("it's in reach")
}

fn on_grid(degrees: Degrees, origin: Degrees) -> Point {
  (east, north) = project(degrees, origin) else panic("it's in reach")
  Point { east: rounded(east), north: rounded(north), height: 0 }
}

// This is the worked example of the orthographic projection, in EPSG Guidance Note 7-2.
test "the projection matches a published example" {
  point = on_grid(
    place(53.0 + 48.0 / 60.0 + 33.82 / 3600.0, 2.0 + 7.0 / 60.0 + 46.38 / 3600.0),
    place(55.0, 5.0),
  )
  expect (point.east, point.north) == (-189_011_711, -128_640_567)
}

test "a place comes back within a millimetre, even at a pole or across the date line" {
  origin = each(
    place(0.0, 0.0),
    place(60.2, 24.9),
    place(-43.5, 179.9),
    place(-16.8, -179.9),
    place(90.0, 0.0),
  )
  point = Point {
    east: each(0, 17, -150_000_000, 99_000_001),
    north: each(0, -3, 170_000_000),
    height: 0,
  }

  back = unproject(point, origin)
  expect on_grid(back, origin) == point
  expect back.longitude.abs() <= 180.0
}

expect project(place(62.5, 24.9), place(60.2, 24.9)) is none
expect project(place(0.0, 180.0), place(0.0, 0.0)) is none
