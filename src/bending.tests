import random
import ./drawing
import ./grid
import ./wkt

// The corners that the first ring has once it's bent, in millimetres.
fn bent_roof(text: Str) -> List<(Int, Int)> {
  bent = bend(wkt.parse(text)) else panic("it has few corners")
  bent.traced[0].corners.map(p => (Int(p.x), Int(p.y)))
}

test "a wall bends through corners that are within 2 mm and between its ends, in order" {
  others = "(0.7 0.002,0.5 0.003,0.3 -0.002,0 -0.001,1 -0.001,0.7 0.002),(0.6 0.001)"
  expect bent_roof("POLYGON ((0 0,1 0,0.5 1,0 0),{others})")
    == [(0, 0), (300, -2), (600, 1), (700, 2), (1000, 0), (500, 1000), (0, 0)]
}

test "a wall ignores its own ring, and a corner that's only near once it has bent" {
  expect bent_roof("POLYGON ((0 0,1 0,1 1,0.2 0.001,0 1,0 0),(0.5 -0.002),(0.6 -0.003))")
    == [(0, 0), (500, -2), (1000, 0), (1000, 1000), (200, 1), (0, 1000), (0, 0)]
}

test "the longest wall is measured exactly" {
  far = grid.max_coordinate
  (start, end) = (Point { x: -far, y: -far }, Point { x: far, y: far })
  expect is_near(Point { x: 0, y: 2 }, start, end)
  expect not is_near(Point { x: 0, y: each(3, far) }, start, end)
}

// The plain version tries every corner on every wall, and finds the wall's nearest point to it.
fn plain_path(rings: [List<Point>], number: Size) -> List<Point> {
  others = (rings[..number] + rings[number + 1..]).flat_map(ring => copy ring)
  ring = rings[number]
  var path = List<Point>()
  for i, a in ring {
    b = ring[(i + 1) % ring.size]
    (east, north) = (b.x - a.x, b.y - a.y)
    whole = east * east + north * north
    var stops = List<(Int, Int, Point)>()
    for p in others {
      // The nearest point is `along / whole` of the way, and the gap is `whole` times too long.
      along = (p.x - a.x) * east + (p.y - a.y) * north
      (gap_x, gap_y) = ((p.x - a.x) * whole - along * east, (p.y - a.y) * whole - along * north)
      if 0 < along < whole and gap_x * gap_x + gap_y * gap_y <= 4 * whole * whole {
        _ = stops.push_unique((along, gap_y * east - gap_x * north, p))
      }
    }

    path.push(a)
    path.append(stops.sorted_by(stop => (stop.0, stop.1)).map(stop => stop.2))
  }

  path
}

// Every second ring is a courtyard of the one before it.
fn in_pairs(rings: [List<Point>]) -> Outline {
  drawing.outline_of(rings.chunks(2).map(part => copy part))
}

test "bending agrees with the plain version, whichever way the rings were traced" (seed: u64) {
  var rng = random.new(seed)
  size = [4, 12, 40][rng.below(3)]
  rings = List.filled_by(2 + rng.below(3), _ => {
    List.filled_by(1 + rng.below(6), _ => Point { x: rng.below(size), y: rng.below(size) })
  })

  bent = bend(in_pairs(rings))
  expect bent == in_pairs(List.filled_by(rings.size, number => plain_path(rings, number)))

  backward = bend(in_pairs(rings.map(ring => ring.reversed())))
  expect backward?.twice_area == bent?.twice_area
}

test "an outline may have 100,000 bends, and ten more for each corner" {
  // Each of 100 rings has two walls, which both bend through every ring that's a point.
  line: List<Point> = [Point { x: 0, y: 0 }, Point { x: 1000, y: 0 }]
  (points, is_allowed) = each((536, true), (537, false))
  rings =
    List.filled(100, line) + List.filled_by(points, i => List.filled(1, Point { x: i + 1, y: 1 }))
  expect (bend(in_pairs(rings)) is not none) == is_allowed
}
