fn zone_named(name: Str) -> Zone { Zone.read(name) else panic("it's a zone") }

test "a zone is 1 to 60 and a hemisphere, in either case" {
  (number, letter) = (each(1, 37, 60), each("N", "n", "S", "s"))
  expect "{zone_named("{number}{letter}")}" == "{number}{letter.upper_ascii()}"
  expect Zone.read(each("", "37", "S", "0N", "61S", "37M", "+37S", "37 S", "37SS", "37.0S", "3é"))
    is none
}

// These don't come from the series. They're the length of a meridian up to a complex latitude,
// integrated to 30 digits.
test "corners are projected to within a micrometre" {
  (name, longitude, latitude, easting, northing) = each(
    ("37S", 36.789, -1.313, 253973.8073698, 9854764.9801333),
    ("37S", 39.0, 0.0, 500000.0000000, 10000000.0000000),
    ("37S", 33.0, 0.00002, -168881.6885274, 10000002.2228603),
    ("37N", 45.0, -0.00002, 1168881.6885274, -2.2228603),
    ("31N", 3.0, 45.0, 500000.0000000, 4982950.4002266),
    ("31N", -3.0, 22.5, -117934.5370908, 2500584.4788603),
    ("18N", -74.0445, 40.6892, 580735.8707033, 4504695.1652189),
    ("33N", 21.0, 84.0, 569895.4765360, 9331736.9033114),
    ("19S", -75.0, -80.0, 383885.3486627, 1112420.9922799),
    ("1S", 177.0, -17.8, -136841.0256340, 8021721.4100091),
    ("60N", -179.5, 66.0, 658786.8672414, 7324342.4561570),
  )
  expect zone_named(name).metres(Degrees { longitude, latitude }) is some((x, y))
    and (x - easting).abs() < 1e-6
    and (y - northing).abs() < 1e-6
}

test "corners are rounded to the nearest millimetre, on both sides of zero" {
  corner = Degrees { longitude: 39.0, latitude: -0.00002 }  // 2.2106 m south of the equator.
  expect zone_named("37N").project(corner) == Point { x: 500_000_000, y: -2211 }
  expect zone_named("37S").project(corner) == Point { x: 500_000_000, y: 9_999_997_789 }
}

test "each zone reaches just 6 degrees from its meridian, the shorter way round" {
  zone = Zone { number: each(1..=60), hemisphere: :north }
  for longitude in -190..=190 {
    apart = (longitude - (-177 + 6 * (zone.number - 1))).abs()
    is_inside = longitude.abs() <= 180 and min(apart, 360 - apart) <= 6
    corner = Degrees { longitude: F64(longitude), latitude: 10.0 }
    expect (zone.project(corner) is not none) == is_inside
  }
}

test "the least step over an edge is outside the zone" {
  (name, longitude, latitude) = each(
    ("31N", -3.0000000000000004, 0.0),
    ("31N", 9.000000000000002, 0.0),
    ("31N", 3.0, 84.00000000000001),
    ("31N", 3.0, -80.00000000000001),
    ("60N", 180.00000000000003, 0.0),
    ("1N", -180.00000000000003, 0.0),
  )
  expect zone_named(name).project(Degrees { longitude, latitude }) is none
}

test "no corner causes a panic" (zone: Zone, corner: Degrees) { _ = zone.project(corner) }

fn ring_along_equator(longitudes: [F64], kind: RingKind = :roof) -> Ring {
  Ring { corners: longitudes.map(longitude => Degrees { longitude, latitude: 0.0 }), kind }
}

test "a ring is closed if its ends round to one point, or are the same in degrees" {
  zone = zone_named("37S")
  expect zone.closes(ring_along_equator([39.0, 40.0, 39.000000004]))
  expect not zone.closes(ring_along_equator([39.0, 40.0, 39.000000005]))
  expect zone.closes(ring_along_equator([9.0, 40.0, 9.0]))
  expect not zone.closes(ring_along_equator([9.0, 40.0, each(8.0, 39.0)]))
}

test "one corner of any ring puts an outline outside the zone" {
  (zone, roof) = (zone_named("37S"), ring_along_equator([39.0, 40.0, 39.0]))
  expect zone.outline_of([roof, roof]) is some(traced) and traced.rings.size == 2
  expect zone.outline_of([roof, ring_along_equator([39.0, 46.0, 39.0], each(RingKind.all))]) is none
}
