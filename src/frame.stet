// How a log's positions relate to the flat grid that they're compared on.
import ./geometry { Point, metres }

pub data Degrees { latitude: F64, longitude: F64 }

// A geographic log is projected straight down onto the plane that touches the Earth at `origin`.
pub type Frame = grid | geographic(origin: Degrees)

// At this distance from its origin, the plane shrinks a length by less than a thousandth.
pub const reach_km = 250

// These describe the WGS 84 ellipsoid.
const equator_radius = 6_378_137.0
const eccentricity_squared = 0.00669437999014

// In metres from the Earth's centre, with x through the origin's meridian and z through the pole.
data Vector { x: F64, y: F64, z: F64 }

fn on_ellipsoid(place: Degrees, origin: Degrees) -> Vector {
  latitude = place.latitude.to_radians()
  longitude = (place.longitude - origin.longitude).to_radians()
  normal = equator_radius / (1.0 - eccentricity_squared * latitude.sin().powi(2)).sqrt()
  Vector {
    x: normal * latitude.cos() * longitude.cos(),
    y: normal * latitude.cos() * longitude.sin(),
    z: normal * (1.0 - eccentricity_squared) * latitude.sin(),
  }
}

// Returns metres east and north of the origin, or none if the place is out of reach.
pub fn project(place: Degrees, origin: Degrees) -> (F64, F64)? {
  (there, here) = (on_ellipsoid(place, origin), on_ellipsoid(origin, origin))
  (x, z) = (there.x - here.x, there.z - here.z)
  if x.hypot(z).hypot(there.y) > F64(reach_km) * 1000.0 { return none }

  tilt = origin.latitude.to_radians()
  (there.y, z * tilt.cos() - x * tilt.sin())
}

fn unproject(point: Point, origin: Degrees) -> Degrees {
  here = on_ellipsoid(origin, origin)
  (sin, cos) = (origin.latitude.to_radians().sin(), origin.latitude.to_radians().cos())
  north = F64(point.north) / 1000.0
  (x, y, z) = (here.x - north * sin, F64(point.east) / 1000.0, here.z + north * cos)

  // Going `up` from the plane meets the ellipsoid where a·up² + 2b·up + c = 0.
  squash = 1.0 - eccentricity_squared
  a = cos * cos + sin * sin / squash
  b = x * cos + z * sin / squash
  c = x * x + y * y + z * z / squash - equator_radius * equator_radius
  up = -c / (b + (b * b - a * c).sqrt())
  surface = Vector { x: x + up * cos, y, z: z + up * sin }

  longitude = origin.longitude + surface.y.atan2(surface.x).to_degrees()
  Degrees {
    latitude: surface.z.atan2(squash * surface.x.hypot(surface.y)).to_degrees(),
    longitude: longitude - 360.0 * (longitude / 360.0).round(),
  }
}

pub fn Frame.columns(self) -> List<Text> {
  match self {
    :grid => ["east", "north", "height"]
    :geographic(_) => ["lat", "lon", "height"]
  }
}

// The point in the log's own terms, to about a millimetre.
pub fn Frame.cells(self, point: Point) -> List<Text> {
  match self {
    :grid => [metres(point.east), metres(point.north), metres(point.height)]
    :geographic(origin) => {
      place = unproject(point, origin)
      [place.latitude.to_fixed(8), place.longitude.to_fixed(8), metres(point.height)]
    }
  }
}
