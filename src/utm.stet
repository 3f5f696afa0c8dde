// Projects WGS 84 longitudes and latitudes to a UTM zone, by Krüger's series. The formulas are in
// Karney, "Transverse Mercator with an accuracy of a few nanometers" (2011).
import ./grid { Coordinate }
import ./outline { Outline, Point, RingKind }

pub data Degrees { longitude: F64, latitude: F64 }

// Takes a well-formed number. One that's too large for a float is outside every zone.
pub fn read_angle(number: [u8]) -> F64 { number.to_float() else F64.infinity() }

pub data Ring { corners: List<Degrees>, kind: RingKind } where corners.size > 0

pub table Hemisphere | letter: Str | epsg_base: Int | false_northing: F64 {
  north              | "N"         | 32600          | 0.0
  south              | "S"         | 32700          | 10_000_000.0
}

pub type ZoneNumber = Int where 1 <= it <= 60
pub data Zone { number: ZoneNumber, hemisphere: Hemisphere }

pub Zone is Shown {
  fn text(self) -> Text { "{@number}{@hemisphere.letter}" }
}

pub Zone is FromText {
  misfit = "must be a zone from 1 to 60 and then N or S, as in 37S"

  fn read(text: Str) -> Zone? {
    name = text.upper_ascii()
    hemisphere = try Hemisphere.all.first_where(half => name.ends_with(half.letter))
    number = try name.trim_suffix(hemisphere.letter).parse_digits(10)
    Zone { number: try ZoneNumber.of(number), hemisphere }
  }
}

spec fn Zone.has_all(self, corners: [Degrees]) -> Bool {
  every corner in corners { @project(corner) is not none }
}

spec fn Zone.maps(self, corners: [Degrees], points: [Point]) -> Bool {
  points.size == corners.size and every i, corner in corners { @project(corner) == points[i] }
}

// Returns none if a corner is outside the zone.
pub fn Zone.outline_of(self, rings: [Ring]) -> Outline? {
  claim (result is not none) == every ring in rings { @has_all(ring.corners) }

  // It has just the rings that were traced, with each corner in its place.
  claim if result is some(outline) {
    outline.traced.size == rings.size and every i, ring in rings {
      outline.traced[i].kind == ring.kind and @maps(ring.corners, outline.traced[i].corners)
    }
  }

  var outline = Outline()
  for ring in rings { outline.add_ring(try @project_all(ring.corners), ring.kind) }
  outline
}

fn Zone.project_all(self, corners: [Degrees]) -> List<Point>? {
  claim if result is some(points) { @maps(corners, points) } else { not @has_all(corners) }

  var points = List<Point>()
  for corner in corners { points.push(try @project(corner)) }
  points
}

// As in metres, a ring's ends are compared once they're rounded, if they can be projected.
pub fn Zone.closes(self, ring: Ring) -> Bool {
  (first, last) = (ring.corners[0], ring.corners[ring.corners.size - 1])
  first == last or (@project(first) is some(point) and @project(last) == point)
}

// Returns the nearest millimetre, or none if the corner is outside the zone.
pub fn Zone.project(self, corner: Degrees) -> Point? {
  (easting, northing) = try @metres(corner)
  Point { x: millimetres(easting), y: millimetres(northing) }
}

fn millimetres(metres: F64) -> Coordinate {
  (metres * 1000.0).round().to_int() else panic("a zone is within 20,000 km of zero")
}

fn Zone.metres(self, corner: Degrees) -> (F64, F64)? {
  if not (-80.0 <= corner.latitude <= 84.0) { return none }
  east = try @east_of_meridian(corner.longitude)
  (x, y) = transverse_mercator(east.to_radians(), corner.latitude.to_radians())
  (500_000.0 + x, @hemisphere.false_northing + y)
}

// The ends of the range are compared, since a difference could be rounded down to 6.
fn Zone.east_of_meridian(self, longitude: F64) -> F64? {
  if not (-180.0 <= longitude <= 180.0) { return none }
  for turns in -1..=1 {
    meridian = F64(6 * @number - 183 + 360 * turns)
    if meridian - 6.0 <= longitude <= meridian + 6.0 { return longitude - meridian }
  }

  none
}

const flattening = 1.0 / 298.257223563
const eccentricity = (flattening * (2.0 - flattening)).sqrt()

// Takes the coefficients of a polynomial in the third flattening, from the constant upward.
fn series(coefficients: [F64]) -> F64 {
  var sum = 0.0
  for coefficient in reverse coefficients {
    sum = sum * flattening / (2.0 - flattening) + coefficient
  }

  sum
}

// A meridian's mean radius, at UTM's scale.
const radius =
  0.9996 * 6_378_137.0 * (1.0 - flattening / 2.0) * series([1.0, 0.0, 1.0 / 4.0, 0.0, 1.0 / 64.0])

// The terms that are left out come to under a nanometre.
const harmonics = [
  series([0.0, 1.0 / 2.0, -2.0 / 3.0, 5.0 / 16.0, 41.0 / 180.0, -127.0 / 288.0]),
  series([0.0, 0.0, 13.0 / 48.0, -3.0 / 5.0, 557.0 / 1440.0, 281.0 / 630.0]),
  series([0.0, 0.0, 0.0, 61.0 / 240.0, -103.0 / 140.0, 15061.0 / 26880.0]),
  series([0.0, 0.0, 0.0, 0.0, 49561.0 / 161280.0, -179.0 / 168.0]),
  series([0.0, 0.0, 0.0, 0.0, 0.0, 34729.0 / 80640.0]),
]

// Takes radians, and returns metres, east of the central meridian and north of the equator.
fn transverse_mercator(east: F64, latitude: F64) -> (F64, F64) {
  // First to a sphere, where `slope` is the latitude's tangent, and then to its own projection.
  (sine, cosine) = (latitude.sin(), latitude.cos())
  sigma = (eccentricity * (eccentricity * sine).atanh()).sinh()
  slope = (sine * sigma.hypot(1.0) - sigma) / cosine
  xi = slope.atan2(east.cos())
  eta = (east.sin() / slope.hypot(east.cos())).asinh()

  var x = 0.0, y = 0.0
  for i, alpha in reverse harmonics {
    k = F64(2 * (i + 1))
    x += alpha * (k * xi).cos() * (k * eta).sinh()
    y += alpha * (k * xi).sin() * (k * eta).cosh()
  }

  (radius * (eta + x), radius * (xi + y))
}
