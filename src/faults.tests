import random
import ./wkt

fn fault_in(text: Str) -> Fault? {
  var outline = Outline(), corners = List<Point>(), sweep = Sweep()
  wkt.parse(text, edit outline, edit corners)
  sweep.find_fault(outline)
}

const square = "(0 0,6 0,6 6,0 6,0 0)"

test "outlines that cross themselves" {
  ring = each(
    "(0 0,2 2,2 0,0 2,0 0)",              // A bow tie whose halves cancel.
    "(0 0,9 5,9 0,0 1,0 0)",              // An uneven one.
    "(0 0,1 1,3 3,3 -1,1 1,0 2,0 0)",     // One that crosses at a corner.
    "(0 0,4 0,4 4,0 0,4 0,4 4,0 0)",      // A roof that was traced twice.
    "(0 0,6 0,6 6,0 6,0 0,2 1,1 2,0 0)",  // A loop inside the roof.
  )
  expect fault_in("POLYGON ({ring})") == :crosses_itself
  expect fault_in("POLYGON ((-9 -9,20 -9,20 20,-9 20,-9 -9),{ring})") == :crosses_itself
}

test "outlines that only touch themselves are counted" {
  text = each(
    "POLYGON ((0 0,1 1,2 0,2 2,1 1,0 2,0 0))",  // Two wings that meet at a point.
    "POLYGON ((0 0,4 0,4 4,9 7,4 4,0 4,0 0))",  // A spike with no width.
    "POLYGON ({square},(0 3,2 2,2 4,0 3))",  // A courtyard that reaches the outer wall.
    "MULTIPOLYGON (({square}),((6 1,8 1,8 3,6 3,6 1)))",  // Parts that share a wall.
    "MULTIPOLYGON (({square},(1 1,5 1,5 5,1 5,1 1)),((2 2,3 2,3 3,2 2)))",  // A hut in a courtyard.
  )
  expect fault_in(text) is none
}

test "rings that don't fit together" {
  text = each(
    "POLYGON ({square},(7 7,8 7,8 8,7 7))",
    "POLYGON ({square},(5 1,8 1,5 2,5 1))",
    "POLYGON ({square},(1 1,5 1,5 5,1 5,1 1),(2 2,3 2,3 3,2 2))",
    "POLYGON ((0 0,0 0),{square})",
    "MULTIPOLYGON (({square}),({square}))",
  )
  expect fault_in(text) == :rings_clash
}

test "a courtyard isn't taken from another part's roof" {
  stray = "(11 1,12 1,12 2,11 1)"
  other = "((10 0,14 0,14 4,10 4,10 0))"
  parts = each(
    "((0 0,4 0,4 4,0 4,0 0),{stray}),{other}",
    "{other},((0 0,4 0,4 4,0 4,0 0),{stray})",
    "((0 0,0 0),{stray}),{other}",                                 // Its own roof has no area.
    "((0 0,10 0,10 4,0 4,0 0),(9 0,10 0,11 0,10 4,9 0)),{other}",  // It's half in each part.
  )
  expect fault_in("MULTIPOLYGON ({parts})") == :rings_clash
  expect fault_in("MULTIPOLYGON (({square}),((10 0,14 0,14 4,10 4,10 0),{stray}))") is none
}

test "outlines with no area" {
  rings = each("EMPTY", "((1 1))", "((0 0,1 1,3 3,0 0))", "({square},{square})")
  expect fault_in("POLYGON {rings}") == :no_area
}

// The plain version takes rings on a small lattice. Its points are this far apart.
const spacing = 3000

fn turn(a: Point, b: Point, c: Point) -> Int {
  (a.x * b.y - b.x * a.y + b.x * c.y - c.x * b.y + c.x * a.y - a.x * c.y).sign()
}

fn sides(ring: [Point]) -> List<(Point, Point)> {
  List.filled_by(ring.size, i => (ring[i], ring[(i + 1) % ring.size]))
}

// How often the ring winds around each of a set of points that lie just off the thirds of the
// lattice. Every triangle of lattice points holds one of them, and no edge passes through one.
fn windings(ring: [Point]) -> List<Int> {
  ring_sides = sides(ring)
  List.filled_by(81, i => {
    point = Point { x: i % 9 * spacing / 3 + 1, y: i / 9 * spacing / 3 + 7 }
    ring_sides.count(((a, b)) => a.y < point.y < b.y and turn(a, b, point) > 0)
      - ring_sides.count(((a, b)) => b.y < point.y < a.y and turn(a, b, point) < 0)
  })
}

fn any_cross(all: [(Point, Point)]) -> Bool {
  all.any(((a, b)) => all.any(((c, d)) => {
    turn(a, b, c) * turn(a, b, d) < 0 and turn(c, d, a) * turn(c, d, b) < 0
  }))
}

fn plain_fault(rings: [(List<Point>, outline.RingKind)]) -> Fault? {
  var parts = List<List<Int>>()  // How many layers of roof each has over each point.
  for (ring, kind) in rings {
    counts = windings(ring)
    winds_once = counts.all(n => n is 0 | 1) or counts.all(n => n is 0 | -1)
    if any_cross(sides(ring)) or not winds_once { return :crosses_itself }
    if kind is :roof { parts.push(List.filled(81, 0)) }
    for i, n in counts {
      parts[parts.size - 1][i] += if kind is :roof { n.abs() } else { -n.abs() }
    }
  }

  if any_cross(rings.flat_map(ring => sides(ring.0))) { return :rings_clash }
  layers = List.filled_by(81, i => parts.sum(each => each[i]))
  if parts.any(each => each.any(n => n < 0)) or layers.any(n => n > 1) { return :rings_clash }
  if layers.has(1) { none } else { :no_area }
}

test "the sweep agrees with the plain version, on a lattice where rings often touch" (seed: u64) {
  var rng = random.new(seed), sweep = Sweep()
  for _ in 0..100 {
    var rings = List<(List<Point>, outline.RingKind)>(), traced = Outline()
    for i in 0..=rng.below(3) {
      kind: outline.RingKind = if i == 0 or rng.below(2) == 0 { :roof } else { :courtyard }
      var ring = List<Point>()
      for _ in 0..3 + rng.below(if i == 0 { 5 } else { 2 }) {
        ring.push(Point { x: rng.below(4) * spacing, y: rng.below(4) * spacing })
      }

      traced.add_ring(ring, kind)
      rings.push((ring, kind))
    }

    expect sweep.find_fault(traced) == plain_fault(rings)
  }
}
