// The traced outline of one building: the rings around its roofs and its courtyards.
import ./grid { Coordinate }

// x grows eastward, and y northward.
pub data Point { x: Coordinate, y: Coordinate }

// The roof is on the left of an edge, going from `start` to `end`.
pub data Edge { start: Point, end: Point }

pub type RingKind = roof | courtyard

pub type Outline {
  pub readonly edges: List<Edge> = [],
  pub readonly twice_area: i128 = 0,  // In square millimetres, less the courtyards.
  ring_ends: List<Size> = [],
}

// Twice the area of the triangle, which is positive if `c` is left of the line from `a` to `b`.
pub fn cross(a: Point, b: Point, c: Point) -> i128 {
  i128(b.x - a.x) * (c.y - a.y) - i128(b.y - a.y) * (c.x - a.x)
}

pub fn Outline.new() -> Outline { Outline {} }

// Empties the outline, and keeps its memory for the next building.
pub fn Outline.clear(edit self) {
  @edges.clear()
  @ring_ends.clear()
  @twice_area = 0
}

// The corners may go either way around, since mappers trace in both directions.
pub fn Outline.add_ring(edit self, corners: [Point], kind: RingKind) {
  require corners.size > 0

  first_edge = @edges.size
  var twice_area: i128 = 0, start = corners[corners.size - 1]
  for end in corners {
    if end == start { continue }
    @edges.push(Edge { start, end })
    twice_area += cross(corners[0], start, end)
    start = end
  }

  if (twice_area < 0) == (kind is :roof) {
    for edit edge in @edges[first_edge..] { edge = Edge { start: edge.end, end: edge.start } }
    twice_area = -twice_area
  }

  @twice_area += twice_area
  @ring_ends.push(@edges.size)
}

pub fn Outline.ring_count(self) -> Size { @ring_ends.size }

pub fn Outline.ring(self, index: Size) -> [Edge] {
  first_edge = if index == 0 { 0 } else { @ring_ends[index - 1] }
  @edges[first_edge..@ring_ends[index]]
}

// The exact area of the roof, in square micrometres.
pub fn Outline.area(self) -> i128 { @twice_area * (grid.area_per_square_mm / 2) }
