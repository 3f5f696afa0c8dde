import random
import ./thread
import ./wkt

fn fault_in(text: Str) -> Fault? { find_fault(wkt.parse(text)) }

const square = "(0 0,6 0,6 6,0 6,0 0)"

test "outlines that cross themselves" {
  ring = each(
    "(0 0,2 2,2 0,0 2,0 0)",              // A bow tie whose halves cancel.
    "(0 0,9 5,9 0,0 1,0 0)",              // An uneven one.
    "(0 0,1 1,3 3,3 -1,1 1,0 2,0 0)",     // One that crosses at a corner.
    "(0 0,4 0,4 4,0 0,4 0,4 4,0 0)",      // A roof that was traced twice.
    "(0 0,6 0,6 6,0 6,0 0,2 1,1 2,0 0)",  // A loop inside the roof.
  )
  expect fault_in("POLYGON ({ring})") == :crosses_itself
  expect fault_in("POLYGON ((-9 -9,20 -9,20 20,-9 20,-9 -9),{ring})") == :crosses_itself
}

test "a wall that's crossed is crossed, wherever the corners are" {
  ring = each(
    "0 0,4 0,4 2,-2 2,4 2,4 4,0 4,0 0",                          // A spike through the far wall.
    "0 0,4 0,4 2,0 2,-2 2,0 2,4 2,4 4,0 4,0 0",                  // It has corners on that wall.
    "0 0,4 0,4 2,-2 2,4 2,4 4,0 4,0 2,0 0",                      // The wall has one on it.
    "0 0,4 0,4 2,0 2,-2 3,0 2,4 2,4 4,0 4,0 0",                  // It bends there.
    "0 0,4 0,4 4,-1 -1,4 4,0 4,0 0",                             // It leaves by the roof's corner.
    "0 0,4 0,4 2,0 2,0 3,-2 3,0 3,0 2,4 2,4 4,0 4,0 0",          // It runs along the wall first.
    "0 0,4 0,4 2,0 2,0 0,1 0,1 -1,1 0,0 0,0 2,4 2,4 4,0 4,0 0",  // And around a corner.
    "2 0,-2 0,-2 -2,2 2,0 2,0 -2,2 0",                           // Three walls through one point.
    "2 0,0 0,-2 0,-2 -2,0 0,2 2,0 2,0 0,0 -2,2 0",               // Each has a corner there.
  )
  expect fault_in("POLYGON (({ring}))") == :crosses_itself
}

test "nor do corners decide whether one ring crosses another" {
  spike = each("-1 3", "0 3,-1 3,0 3")
  expect fault_in("POLYGON ({square},(2 3,{spike},2 3,3 2,3 4,2 3))") == :rings_clash
  expect fault_in("MULTIPOLYGON (({square}),((-3 3,0 3,1 3,0 3,-3 3,-4 4,-4 2,-3 3)))")
    == :rings_clash
}

test "a tip on its own ring's wall crosses it" {
  ring = each(
    "0 0,4 0,4 2,0 2,4 2,4 4,0 4,0 0",      // A spike that stops at the far wall.
    "0 2,4 2,4 4,0 4,0 0,4 0,4 2,0 2,0 2",  // The ring starts at its tip, which is repeated.
    "0 0,4 0,4 2,0 0,4 2,4 4,0 4,0 0",      // One that stops at a corner.
    "0 0,3 0,2 0,4 0,4 4,0 0",              // A wall that goes back over itself.
  )
  expect fault_in("POLYGON (({ring}))") == :crosses_itself
}

test "a tip on another ring's wall clashes with it" {
  text = each(
    "POLYGON ({square},(2 3,0 3,2 3,3 2,3 4,2 3))",
    "POLYGON ((0 0,6 0,6 3,4 3,6 3,6 6,0 6,0 0),(2 2,4 2,4 4,2 2))",
    "MULTIPOLYGON (({square}),((8 6,6 6,8 6,9 5,9 7,8 6)))",
  )
  expect fault_in(text) == :rings_clash
}

test "outlines that only touch themselves are counted" {
  text = each(
    "POLYGON ((0 0,1 1,2 0,2 2,1 1,0 2,0 0))",  // Two wings that meet at a point.
    "POLYGON ((0 0,4 0,4 4,9 7,4 4,0 4,0 0))",  // A spike with no width.
    "POLYGON ((0 0,4 0,4 2,0.001 2,4 2,4 4,0 4,0 0))",  // One that stops short of the far wall.
    "POLYGON ((0 0,4 0,4 2,0 2,0 3,1 3,0 3,0 2,4 2,4 4,0 4,0 0))",  // Or turns back from it.
    "POLYGON ((0 0,6 0,6 6,0 6,0 0,2 2,2 4,4 2,2 2,0 0))",  // A courtyard that's reached by a slit.
    "POLYGON ({square},(0 3,2 2,2 4,0 3))",  // A courtyard that reaches the outer wall.
    "MULTIPOLYGON (({square}),((6 1,8 1,8 3,6 3,6 1)))",  // Parts that share a wall.
    "MULTIPOLYGON (({square},(1 1,5 1,5 5,1 5,1 1)),((2 2,3 2,3 3,2 2)))",  // A hut in a courtyard.
  )
  expect fault_in(text) is none
}

test "rings that don't fit together" {
  text = each(
    "POLYGON ({square},(7 7,8 7,8 8,7 7))",
    "POLYGON ({square},(5 1,8 1,5 2,5 1))",
    "POLYGON ({square},(1 1,5 1,5 5,1 5,1 1),(2 2,3 2,3 3,2 2))",
    "POLYGON ((0 0,0 0),{square})",
    "MULTIPOLYGON (({square}),({square}))",
  )
  expect fault_in(text) == :rings_clash
}

test "a courtyard isn't taken from another part's roof" {
  stray = "(11 1,12 1,12 2,11 1)"
  other = "((10 0,14 0,14 4,10 4,10 0))"
  parts = each(
    "((0 0,4 0,4 4,0 4,0 0),{stray}),{other}",
    "{other},((0 0,4 0,4 4,0 4,0 0),{stray})",
    "((0 0,0 0),{stray}),{other}",                                 // Its own roof has no area.
    "((0 0,10 0,10 4,0 4,0 0),(9 0,10 0,11 0,10 4,9 0)),{other}",  // It's half in each part.
  )
  expect fault_in("MULTIPOLYGON ({parts})") == :rings_clash
  expect fault_in("MULTIPOLYGON (({square}),((10 0,14 0,14 4,10 4,10 0),{stray}))") is none
}

test "outlines with no area" {
  rings = each("EMPTY", "((1 1))", "((0 0,1 1,3 3,0 0))", "({square},{square})")
  expect fault_in("POLYGON {rings}") == :no_area
}

// The plain version takes rings on a small lattice. Its points are this far apart.
const spacing = 3000

fn turn(a: Point, b: Point, c: Point) -> Int {
  (a.x * b.y - b.x * a.y + b.x * c.y - c.x * b.y + c.x * a.y - a.x * c.y).sign()
}

fn sides(ring: [Point]) -> List<(Point, Point)> {
  List.filled_by(ring.size, i => (ring[i], ring[(i + 1) % ring.size]))
}

// How often the ring winds around each of a set of points that lie just off the thirds of the
// lattice. Every triangle of lattice points holds one of them, and no edge passes through one.
fn windings(ring: [Point]) -> List<Int> {
  ring_sides = sides(ring)
  List.filled_by(81, i => {
    point = Point { x: i % 9 * spacing / 3 + 1, y: i / 9 * spacing / 3 + 7 }
    ring_sides.count(((a, b)) => a.y < point.y < b.y and turn(a, b, point) > 0)
      - ring_sides.count(((a, b)) => b.y < point.y < a.y and turn(a, b, point) < 0)
  })
}

// The same ring, with a corner at every point of the lattice that it passes.
fn in_steps(ring: [Point]) -> List<Point> {
  sides(ring).flat_map(((a, b)) => {
    steps = (b.x - a.x).gcd(b.y - a.y) / spacing
    List.filled_by(steps, i => Point {
      x: a.x + (b.x - a.x) * i / steps,
      y: a.y + (b.y - a.y) * i / steps,
    })
  })
}

fn corner(ring: [Point], i: Int) -> Point { ring[i.floor_mod(ring.size)] }

// Whether the point is left of the ring's corner, going by angles.
fn is_left(ring: [Point], i: Int, point: Point) -> Bool {
  at = corner(ring, i)
  angles = [corner(ring, i + 1), point, corner(ring, i - 1)].map(to => {
    F64(to.y - at.y).atan2(F64(to.x - at.x))
  })

  [0, 1, 2].count(n => angles[n] < angles[(n + 1) % 3]) == 2
}

// Whether the trace steps onto the wall from one side, and off it on the other.
fn steps_through(trace: [Point], wall: [Point]) -> Bool {
  for first, point in trace {
    for met, wall_point in wall {
      from = corner(trace, first - 1)
      if point != wall_point or [corner(wall, met - 1), corner(wall, met + 1)].has(from) {
        continue
      }

      var i = first, j = met
      while corner(wall, j - 1) != corner(wall, j + 1) {
        i += 1
        if corner(trace, i) == corner(wall, j + 1) {
          j += 1
        } else if corner(trace, i) == corner(wall, j - 1) {
          j -= 1
        } else {
          if is_left(wall, met, from) != is_left(wall, j, corner(trace, i)) { return true }
          break
        }
      }
    }
  }

  false
}

// Whether a ring doubles straight back at a point that's on more than two walls.
fn has_tip_on_wall(rings: [List<Point>]) -> Bool {
  walls = rings.flat_map(sides).filter(((a, b)) => a != b)
  rings.map(in_steps).any(ring => {
    tips = List.filled_by(ring.size, i => i).filter(i => corner(ring, i - 1) == corner(ring, i + 1))
    tips.any(i => walls.count(((a, b)) => in_steps([a, b]).has(ring[i])) > 2)
  })
}

fn any_cross(rings: [List<Point>]) -> Bool {
  all = rings.flat_map(sides)
  stepped = rings.map(in_steps)
  has_tip_on_wall(rings)
    or stepped.any(trace => stepped.any(wall => steps_through(trace, wall)))
    or all.any(((a, b)) => all.any(((c, d)) => {
      turn(a, b, c) * turn(a, b, d) < 0 and turn(c, d, a) * turn(c, d, b) < 0
    }))
}

fn plain_fault(rings: [(List<Point>, outline.RingKind)]) -> Fault? {
  var parts = List<List<Int>>()  // How many layers of roof each has over each point.
  for (ring, kind) in rings {
    counts = windings(ring)
    winds_once = counts.all(n => n is 0 | 1) or counts.all(n => n is 0 | -1)
    if any_cross([ring]) or not winds_once { return :crosses_itself }
    if kind is :roof { parts.push(List.filled(81, 0)) }
    for i, n in counts {
      parts[parts.size - 1][i] += if kind is :roof { n.abs() } else { -n.abs() }
    }
  }

  if any_cross(rings.map(ring => ring.0)) { return :rings_clash }
  layers = List.filled_by(81, i => parts.sum(each => each[i]))
  if parts.any(each => each.any(n => n < 0)) or layers.any(n => n > 1) { return :rings_clash }
  if layers.has(1) { none } else { :no_area }
}

test "the sweep agrees with the plain version, on a lattice where rings often touch" (seed: u64) {
  var rng = random.new(seed)
  for _ in 0..100 {
    var rings = List<(List<Point>, outline.RingKind)>(), traced = Outline()
    for i in 0..=rng.below(3) {
      kind: outline.RingKind = if i == 0 or rng.below(2) == 0 { :roof } else { :courtyard }
      var ring = List<Point>()
      for _ in 0..3 + rng.below(if i == 0 { 5 } else { 2 }) {
        ring.push(Point { x: rng.below(4) * spacing, y: rng.below(4) * spacing })
      }

      traced.add_ring(ring, kind)
      rings.push((ring, kind))
    }

    expect find_fault(traced) == plain_fault(rings)
  }
}

fn fault_of(rings: [(List<Point>, outline.RingKind)]) -> Fault? {
  var traced = Outline()
  for (ring, kind) in rings { traced.add_ring(ring, kind) }
  find_fault(traced)
}

fn lattice_point(edit rng: random.Rng) -> Point {
  Point { x: rng.below(4) * spacing, y: rng.below(4) * spacing }
}

// A triangle or a quadrilateral, with up to two spikes that may bend.
fn spiky_ring(edit rng: random.Rng) -> List<Point> {
  var ring = List.filled_by(3 + rng.below(2), _ => lattice_point(edit rng))
  for _ in 0..rng.below(3) {
    base = rng.below(ring.size)
    for tip in base + 1..=base + 1 + rng.below(3) {
      ring.insert(tip, ring[tip - 1])
      ring.insert(tip, lattice_point(edit rng))
    }
  }

  ring
}

test "a fault belongs to the shape, and not to how it was traced or which way it faces" (
  seed: u64,
) {
  var rng = random.new(seed)
  for _ in 0..50 {
    var rings: List<(List<Point>, outline.RingKind)> = [(spiky_ring(edit rng), :roof)]
    if rng.below(3) == 0 {
      rings.push((spiky_ring(edit rng), if rng.below(2) == 0 { :roof } else { :courtyard }))
    }

    fault = fault_of(rings)
    expect fault == plain_fault(rings)

    retraced = rings.map(((ring, kind)) => {
      corners = sides(ring).flat_map(((a, b)) => {
        // Two walls that cross on the lattice often do so at a sixth of their lengths.
        [0, 1, 2, 3, 4, 5]
          .filter(i => i == 0 or rng.below(2) == 0)
          .map(i => Point { x: a.x + (b.x - a.x) * i / 6, y: a.y + (b.y - a.y) * i / 6 })
      })

      start = rng.below(corners.size)
      (List.filled_by(corners.size, i => corner(corners, start - i)), kind)
    })

    expect fault_of(retraced) == fault
    turned = retraced.map(((ring, kind)) => (ring.map(p => Point { x: -p.y, y: p.x }), kind))
    expect fault_of(turned) == fault
  }
}

test "a fault is the same with so many corners that the walls are cut into groups" (seed: u64) {
  set_time_limit(120s)
  var rng = random.new(seed)
  var rings: List<(List<Point>, outline.RingKind)> = [(spiky_ring(edit rng), :roof)]
  if rng.below(3) == 0 { rings.push((spiky_ring(edit rng), :courtyard)) }
  detailed = rings.map(((ring, kind)) => {
    corners = sides(ring).flat_map(((a, b)) => {
      steps = [1, 60, 125][rng.below(3)]
      List.filled_by(steps, i => Point {
        x: a.x + (b.x - a.x) * i / steps,
        y: a.y + (b.y - a.y) * i / steps,
      })
    })

    (corners, kind)
  })

  expect fault_of(detailed) == plain_fault(rings)
}

test "walking around the outside of some fences touches them often, and crosses nothing" (
  fences: Set<(Small, Small, Bool)>,
) {
  // A fence goes east or north from its point. The walk takes the rightmost one at each point.
  ways = [(1, 0), (0, 1), (-1, 0), (0, -1)]
  var ring = List<Point>(), x = 0, y = 0, way = 0
  loop {
    ring.push(Point { x, y })
    (x, y, way) = (x + ways[way].0, y + ways[way].1, (way + 3) % 4)
    loop {
      (east, north) = ways[way]
      fence = (min(x, x + east), min(y, y + north), north != 0)
      if fence == (0, 0, false) or fences.any(each => (Int(each.0), Int(each.1), each.2) == fence) {
        break
      }

      way = (way + 1) % 4
    }

    if (x, y, way) == (0, 0, 0) { break }
  }

  expect fault_of([(ring, :roof)]) is none | some(:no_area)
}

type Small = Int where 0 <= it <= 2

// Tries every way to close the ring in so many more steps.
fn expect_no_crossing_is_counted(edit ring: List<Point>, steps: Int) {
  at = ring[ring.size - 1]
  if at.x.abs() + at.y.abs() > steps { return }
  if steps == 1 {
    expect fault_of([(ring, :roof)]) is not none or thread.can_be_pulled_apart(ring)
    return
  }

  for (east, north) in thread.ways {
    ring.push(Point { x: at.x + east, y: at.y + north })
    expect_no_crossing_is_counted(edit ring, steps - 1)
    _ = ring.pop()
  }
}

test "every ring of up to ten steps that's counted can be pulled apart, so it crosses nothing" {
  set_time_limit(120s)
  var ring: List<Point> = [Point { x: 0, y: 0 }, Point { x: 1, y: 0 }]
  expect_no_crossing_is_counted(edit ring, each(4, 6, 8, 10) - 1)
}
