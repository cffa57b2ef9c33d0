// Places on the Earth, and the distances between them.

const earth_radius_km = 6371.0088

// A point on a sphere of radius 1, so the poles and the date line aren't special.
pub type Place { x: F64, y: F64, z: F64 }

pub fn Place.at(latitude: F64, longitude: F64) -> Place {
  north = latitude.to_radians()
  east = longitude.to_radians()
  Place { x: north.cos() * east.cos(), y: north.cos() * east.sin(), z: north.sin() }
}

// Returns the great-circle distance.
pub fn Place.km_to(self, other: Place) -> F64 {
  (x, y, z) = (@x - other.x, @y - other.y, @z - other.z)
  half_chord = (x * x + y * y + z * z).sqrt() / 2.0

  // Between opposite points, rounding can make the chord a little longer than the diameter.
  2.0 * earth_radius_km * min(half_chord, 1.0).asin()
}

// Returns the directions that are east and north from here.
fn Place.compass(self) -> (Place, Place) {
  longitude = @y.atan2(@x)
  east = Place { x: -longitude.sin(), y: longitude.cos(), z: 0.0 }
  (east, Place { x: -@z * east.y, y: @z * east.x, z: @x * east.y - @y * east.x })
}

// Returns how far east and north `other` looks from far above here, in radii of the Earth.
pub fn Place.offset_to(self, other: Place) -> (F64, F64) {
  (east, north) = @compass()
  (east.dot(other), north.dot(other))
}

fn Place.dot(self, other: Place) -> F64 { @x * other.x + @y * other.y + @z * other.z }

// Returns the place that's `km` away, at `heading` radians counterclockwise from east.
pub fn Place.moved(self, km: F64, heading: F64) -> Place {
  (east, north) = @compass()
  angle = km / earth_radius_km
  (stay, eastward, northward) =
    (angle.cos(), angle.sin() * heading.cos(), angle.sin() * heading.sin())
  Place {
    x: stay * @x + eastward * east.x + northward * north.x,
    y: stay * @y + eastward * east.y + northward * north.y,
    z: stay * @z + northward * north.z,
  }
}

test "a move covers its distance, even from a pole" (heading: u8) {
  start = Place.at(each(-90.0, 0.0, 47.0), 123.0)
  expect start.km_to(start.moved(25.0, F64(heading))).to_fixed(3) == "25.000"
}

test "an offset points the way that a move went" (heading: u8) {
  start = Place.at(each(-90.0, 0.0, 47.0), 180.0)
  (east, north) = start.offset_to(start.moved(25.0, F64(heading)))
  expect (north.atan2(east) - F64(heading)).cos() > 0.999999
}

test "known distances" {
  london = Place.at(51.5074, -0.1278)
  expect london.km_to(london) == 0.0
  expect london.km_to(Place.at(48.8566, 2.3522)).to_fixed(0) == "344"
  expect london.km_to(Place.at(40.7128, -74.006)).to_fixed(0) == "5570"
  expect Place.at(0.0, 179.5).km_to(Place.at(0.0, -179.5)).to_fixed(1) == "111.2"
}

test "opposite points are half the way around" (north: u8, east: u8) {
  (latitude, longitude) = (F64(north) / 3.0, F64(east) / 2.0)
  opposite = Place.at(-latitude, longitude - 180.0)
  expect Place.at(latitude, longitude).km_to(opposite).to_fixed(0) == "20015"
}
