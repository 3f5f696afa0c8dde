// The traced outline of one building: the rings around its roofs and its courtyards.
import ./grid { Coordinate, Frame, Grid }

// x grows eastward, and y northward.
pub data Point { x: Coordinate, y: Coordinate }

// The roof is on the left of an edge, going from `start` to `end`.
pub data Edge { start: Point, end: Point }

pub type RingKind = roof | courtyard

// A ring as it was traced. If its corners are all the same point, it has no edges.
pub data TracedRing { corners: List<Point>, kind: RingKind }

// The edges from `first` up to `end`, which are one or more whole rings.
pub data Section { first: Size, end: Size, ring_count: Size, twice_area: i128 }

pub type Outline {
  pub readonly traced: List<TracedRing> = [],
  pub readonly edges: List<Edge> = [],
  pub readonly twice_area: i128 = 0,  // In square millimetres, less the courtyards.
  pub readonly rings: List<Section> = [],
  pub readonly parts: List<Section> = [],  // Each is a roof's ring and those of its courtyards.
}
  claim every ring in @traced { ring.corners.size > 0 }
  claim is_closed(@edges)
  claim @twice_area == enclosed(@edges)
  claim every ring in @rings {
    ring.first <= ring.end <= @edges.size and is_chain(@edges[ring.first..ring.end])
  }
  claim every ring in @rings { ring.ring_count == 1 }
  claim @parts.size <= @rings.size and every each in @parts { 1 <= each.ring_count <= @rings.size }

// Each edge ends where the next one starts, and the last where the first does.
pub spec fn is_chain(ring: [Edge]) -> Bool {
  (every i in 1..ring.size { ring[i - 1].end == ring[i].start })
    and (ring.is_empty() or ring[ring.size - 1].end == ring[0].start)
}

// As many edges end at each point as start there.
pub spec fn is_closed(edges: [Edge]) -> Bool {
  every point: Point {
    edges.count(edge => edge.start == point) == edges.count(edge => edge.end == point)
  }
}

// Twice the area on the left of some closed rings, by the trapezoid formula.
pub spec fn enclosed(edges: [Edge]) -> Int { edges.sum(edge => trapezoid(edge.start, edge.end)) }

pub spec fn trapezoid(from: Point, to: Point) -> Int { (from.x + to.x) * (to.y - from.y) }

// The same, for the ring through some corners.
pub spec fn enclosed_by(corners: [Point]) -> Int {
  range_list(0, corners.size).sum(i => side_to(corners, i))
}

spec fn side_to(corners: [Point], i: Int) -> Int {
  if 0 <= i < corners.size {
    trapezoid(corners[if i == 0 { corners.size - 1 } else { i - 1 }], corners[i])
  } else {
    0
  }
}

// The walls that lead to the first `count` corners of a ring. A corner that's repeated adds none.
spec fn walls_to(corners: [Point], count: Int) -> [Edge] {
  if not (0 < count <= corners.size) { return [] }
  start = corners[if count == 1 { corners.size - 1 } else { count - 2 }]
  end = corners[count - 1]
  earlier = walls_to(corners, count - 1)
  if start == end { earlier } else { earlier + [Edge { start, end }] }
}

spec fn backward(ring: [Edge]) -> [Edge] {
  ring.map(edge => Edge { start: edge.end, end: edge.start }).reversed()
}

// Twice the area of the triangle, which is positive if `c` is left of the line from `a` to `b`.
pub fn cross(a: Point, b: Point, c: Point) -> i128 {
  i128(b.x - a.x) * (c.y - a.y) - i128(b.y - a.y) * (c.x - a.x)
}

// Positive if `a` and `b` are less than a right angle apart, as seen from `from`.
pub fn dot(from: Point, a: Point, b: Point) -> i128 {
  i128(a.x - from.x) * (b.x - from.x) + i128(a.y - from.y) * (b.y - from.y)
}

pub fn Outline.new() -> Outline { Outline {} }

// The corners may go either way around, since mappers trace in both directions. A courtyard
// belongs to the last roof that was added.
pub fn Outline.add_ring(edit self, take corners: List<Point>, kind: RingKind) {
  require corners.size > 0, kind is :roof or @parts.size > 0
  claim @traced == old @traced + [TracedRing { corners: old corners, kind }]

  // A roof adds its area, and a courtyard takes its own away.
  spec area = enclosed_by(old corners).abs()
  claim @twice_area == old @twice_area + if kind is :roof { area } else { -area }

  // It gains one ring, which has just the walls that were traced.
  spec walls = walls_to(old corners, old corners.size)
  claim @edges == old @edges + walls or @edges == old @edges + backward(walls)
  claim @rings.size == old @rings.size + 1 and (old @rings).is_prefix_of(@rings)
  claim @rings.last() is some(added) and added.first == old @edges.size and added.end == @edges.size

  first_edge = @edges.size
  var twice_area = add_edges(edit @edges, corners)
  if (twice_area < 0) == (kind is :roof) {
    turn_around(edit @edges[first_edge..])
    twice_area = -twice_area
  }

  prove @edges == old @edges + @edges[first_edge..]

  proof rings_join(old @edges, @edges[first_edge..])
  @twice_area += twice_area
  ring = Section { first: first_edge, end: @edges.size, ring_count: 1, twice_area }
  @rings.push(ring)
  match kind {
    :roof => @parts.push(ring)
    :courtyard => {
      edit roof = @parts[@parts.size - 1]
      roof.end = ring.end
      roof.ring_count += 1
      roof.twice_area += twice_area
    }
  }

  @traced.push(TracedRing { corners, kind })
}

// Adds the ring through the corners, and returns twice the area on its left.
fn add_edges(edit edges: List<Edge>, corners: [Point]) -> i128 {
  require corners.size > 0
  claim edges == old edges + walls_to(corners, corners.size)
  claim is_closed(edges[old edges.size..]) and is_chain(edges[old edges.size..])
  claim result == enclosed(edges[old edges.size..]) and result == enclosed_by(corners)

  last = corners[corners.size - 1]
  var twice_area: i128 = 0, start = last
  spec var added: [Edge] = []
  for at, end in corners {
    invariant edges == old edges + added and added == walls_to(corners, at)
    invariant every i in 1..added.size { added[i - 1].end == added[i].start }
    invariant if added.is_empty() {
      start == last
    } else {
      added[0].start == last and added[added.size - 1].end == start
    }

    invariant start == if at == 0 { last } else { corners[at - 1] }
    invariant enclosed(added) == range_list(0, at).sum(i => side_to(corners, i))
    invariant twice_area
      == trapezoid(corners[0], last) + enclosed(added) + trapezoid(start, corners[0])
    invariant every point: Point {
      added.count(edge => edge.start == point) + Int(point == start)
        == added.count(edge => edge.end == point) + Int(point == last)
    }

    if end == start { continue }
    edges.push(Edge { start, end })
    spec added = added + [Edge { start, end }]
    twice_area += cross(corners[0], start, end)
    start = end
  }

  prove edges[old edges.size..] == added
  twice_area
}

fn turn_around(edit ring: [Edge]) {
  claim ring == backward(old ring)
  claim enclosed(ring) == -enclosed(old ring)
  claim if is_closed(old ring) { is_closed(ring) }
  claim if is_chain(old ring) { is_chain(ring) }

  for edit edge in ring { edge = Edge { start: edge.end, end: edge.start } }
  prove ring == (old ring).map(edge => Edge { start: edge.end, end: edge.start })
  prove enclosed(ring) == -enclosed(old ring)
  prove if is_closed(old ring) { is_closed(ring) }
  ring.reverse()
}

// Around closed rings, whatever goes up comes down again.
pub proof fn closed_rings_balance(edges: [Edge], level: fn(Point) -> Int) {
  require is_closed(edges)
  claim edges.sum(edge => level(edge.start) - level(edge.end)) == 0

  spec starts = edges.map(edge => edge.start)
  spec ends = edges.map(edge => edge.end)
  prove every point: Point {
    starts.count_of(point) == edges.count(edge => edge.start == point)
  }

  prove is_permutation(starts, ends)
  permutation_sum(starts, ends, level)
  prove starts.sum(level) == edges.sum(edge => level(edge.start))
  prove ends.sum(level) == edges.sum(edge => level(edge.end))
}

proof fn rings_join(a: [Edge], b: [Edge]) {
  require is_closed(a), is_closed(b)
  claim is_closed(a + b) and enclosed(a + b) == enclosed(a) + enclosed(b)
}

pub fn Outline.whole(self) -> Section {
  Section { first: 0, end: @edges.size, ring_count: @rings.size, twice_area: @twice_area }
}

// The edge that starts where this one ends.
pub fn Outline.edge_after(self, edge: Size) -> Size {
  ring = @ring_with(edge)
  if edge + 1 < ring.end { edge + 1 } else { ring.first }
}

pub fn Outline.edge_before(self, edge: Size) -> Size {
  ring = @ring_with(edge)
  if edge > ring.first { edge - 1 } else { ring.end - 1 }
}

fn Outline.ring_with(self, edge: Size) -> Section {
  @rings[@rings.partition_point(ring => ring.end <= edge)]
}

pub spec fn Outline.has_corner(self, point: Point) -> Bool {
  any ring in @traced { ring.corners.has(point) }
}

// One of its corners is more than `width` east or north of another.
pub spec fn Outline.spans_over(self, width: Int) -> Bool {
  any a: Point, b: Point {
    @has_corner(a) and @has_corner(b) and (a.x - b.x > width or a.y - b.y > width)
  }
}

pub fn Outline.is_wider_than(self, width: Size) -> Bool {
  claim result == @spans_over(width)

  first = @traced.first()?.corners.first() else return false
  var box = Extremes { west: first, south: first, east: first, north: first }
  for done, ring in @traced {
    for at, corner in ring.corners {
      invariant box.are_corners_of(self) and box.holds_rings(@traced[..done])
      invariant box.holds(ring.corners[..at])

      if corner.x < box.west.x { box.west = corner }
      if corner.y < box.south.y { box.south = corner }
      if corner.x > box.east.x { box.east = corner }
      if corner.y > box.north.y { box.north = corner }
    }
  }

  box.east.x - box.west.x > width or box.north.y - box.south.y > width
}

// The corners that are farthest in each direction.
data Extremes { west: Point, south: Point, east: Point, north: Point }

spec fn Extremes.are_corners_of(self, outline: Outline) -> Bool {
  outline.has_corner(@west)
    and outline.has_corner(@south)
    and outline.has_corner(@east)
    and outline.has_corner(@north)
}

spec fn Extremes.holds(self, corners: [Point]) -> Bool {
  every corner in corners {
    @west.x <= corner.x <= @east.x and @south.y <= corner.y <= @north.y
  }
}

spec fn Extremes.holds_rings(self, rings: [TracedRing]) -> Bool {
  every ring in rings { @holds(ring.corners) }
}

// The cells that the box around its corners overlaps. It must have some area.
pub fn Outline.frame(self, plan: Grid) -> Frame {
  var low = @edges[0].start, high = low
  for edge in @edges {
    low = Point { x: min(low.x, edge.start.x), y: min(low.y, edge.start.y) }
    high = Point { x: max(high.x, edge.start.x), y: max(high.y, edge.start.y) }
  }

  plan.frame_of(low.x, low.y, high.x, high.y)
}

// The exact area of the roof, in square micrometres.
pub fn Outline.area(self) -> i128 { @twice_area * (grid.area_per_square_mm / 2) }
