// The traced outline of one building: the rings around its roofs and its courtyards.
import ./grid { Coordinate }

// x grows eastward, and y northward.
pub data Point { x: Coordinate, y: Coordinate }

// The roof is on the left of an edge, going from `start` to `end`.
pub data Edge { start: Point, end: Point }

pub type RingKind = roof | courtyard

// The edges from `first` up to `end`, which are one or more whole rings.
pub data Section { first: Size, end: Size, twice_area: i128 }

pub type Outline {
  pub readonly edges: List<Edge> = [],
  pub readonly twice_area: i128 = 0,  // In square millimetres, less the courtyards.
  pub readonly rings: List<Section> = [],
  pub readonly parts: List<Section> = [],  // Each is a roof's ring and those of its courtyards.
}

// Twice the area of the triangle, which is positive if `c` is left of the line from `a` to `b`.
pub fn cross(a: Point, b: Point, c: Point) -> i128 {
  i128(b.x - a.x) * (c.y - a.y) - i128(b.y - a.y) * (c.x - a.x)
}

pub fn Outline.new() -> Outline { Outline {} }

// Empties the outline, and keeps its memory for the next building.
pub fn Outline.clear(edit self) {
  @edges.clear()
  @rings.clear()
  @parts.clear()
  @twice_area = 0
}

// The corners may go either way around, since mappers trace in both directions. A courtyard
// belongs to the last roof that was added.
pub fn Outline.add_ring(edit self, corners: [Point], kind: RingKind) {
  require corners.size > 0, kind is :roof or @parts.size > 0

  first_edge = @edges.size
  var twice_area: i128 = 0, start = corners[corners.size - 1]
  for end in corners {
    if end == start { continue }
    @edges.push(Edge { start, end })
    twice_area += cross(corners[0], start, end)
    start = end
  }

  if (twice_area < 0) == (kind is :roof) {
    for edit edge in @edges[first_edge..] { edge = Edge { start: edge.end, end: edge.start } }
    @edges[first_edge..].reverse()
    twice_area = -twice_area
  }

  @twice_area += twice_area
  ring = Section { first: first_edge, end: @edges.size, twice_area }
  @rings.push(ring)
  match kind {
    :roof => @parts.push(ring)
    :courtyard => {
      edit roof = @parts[@parts.size - 1]
      roof = Section { ..roof, end: ring.end, twice_area: roof.twice_area + twice_area }
    }
  }
}

pub fn Outline.whole(self) -> Section {
  Section { first: 0, end: @edges.size, twice_area: @twice_area }
}

// The edge that starts where this one ends.
pub fn Outline.edge_after(self, edge: Size) -> Size {
  ring = @ring_with(edge)
  if edge + 1 < ring.end { edge + 1 } else { ring.first }
}

pub fn Outline.edge_before(self, edge: Size) -> Size {
  ring = @ring_with(edge)
  if edge > ring.first { edge - 1 } else { ring.end - 1 }
}

fn Outline.ring_with(self, edge: Size) -> Section {
  @rings[@rings.partition_point(ring => ring.end <= edge)]
}

// The exact area of the roof, in square micrometres.
pub fn Outline.area(self) -> i128 { @twice_area * (grid.area_per_square_mm / 2) }
