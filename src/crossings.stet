// Decides whether two edges of an outline cross, or only touch.
//
// One stretch of an outline crosses another if it arrives from one side and leaves by the other. It
// may do that between corners, at a corner, or after running along the other for a while. So a
// corner that changes no shape makes no difference.
//
// Where a ring doubles straight back, touching can't be told from crossing. So a tip that lies on
// any edge but its own two is taken to cross it.
import ./outline { Edge, Outline, Point, cross, dot }

// Each edge has one end on either side of the other's line.
pub spec fn crosses(a: Edge, b: Edge) -> Bool {
  are_opposite(orientation(a.start, a.end, b.start), orientation(a.start, a.end, b.end))
    and are_opposite(orientation(b.start, b.end, a.start), orientation(b.start, b.end, a.end))
}

// They have a point in common, other than where one of them ends.
pub spec fn meets(a: Edge, b: Edge) -> Bool {
  opaque

  crosses(a, b) or is_on(a.start, b) or is_on(b.start, a)
}

spec fn is_on(point: Point, edge: Edge) -> Bool {
  Edge { start, end } = edge
  is_in_box = min(start.x, end.x) <= point.x <= max(start.x, end.x)
    and min(start.y, end.y) <= point.y <= max(start.y, end.y)
  point == start or (point != end and is_in_box and orientation(point, start, end) == 0)
}

spec fn are_opposite(a: Int, b: Int) -> Bool { a < 0 < b or b < 0 < a }

// Twice the triangle's area, which is positive if its corners go anticlockwise.
pub spec fn orientation(a: Point, b: Point, c: Point) -> Int {
  opaque

  a.x * (b.y - c.y) + b.x * (c.y - a.y) + c.x * (a.y - b.y)
}

// From farthest to closest. An edge that only leads into the next one is apart from it.
pub type Contact = apart | touching | crossing

pub fn Contact.closest(self, other: Contact) -> Contact {
  if Int(self) < Int(other) { other } else { self }
}

// Takes the edges' positions in the outline. A corner belongs to the edge that starts there.
pub fn contact(outline: Outline, a: Size, b: Size) -> Contact {
  claim if crosses(outline.edges[a], outline.edges[b]) { result is :crossing }
  claim result is :apart or meets(outline.edges[a], outline.edges[b])

  if cross_between_corners(outline.edges[a], outline.edges[b]) { return :crossing }
  contact_at_corner(outline, a, b).closest(contact_at_corner(outline, b, a))
}

pub fn cross_between_corners(a: Edge, b: Edge) -> Bool {
  claim result == crosses(a, b)

  straddles(a, b) and straddles(b, a)
}

fn straddles(edge: Edge, line: Edge) -> Bool {
  claim result == are_opposite(
    orientation(line.start, line.end, edge.start),
    orientation(line.start, line.end, edge.end),
  )

  cross(line.start, line.end, edge.start).sign() * cross(line.start, line.end, edge.end).sign() < 0
}

inline fn contact_at_corner(outline: Outline, edge: Size, other: Size) -> Contact {
  corner = outline.edges[edge].start
  Edge { start, end } = outline.edges[other]
  if corner != start and not is_between(corner, start, end) { return :apart }
  if starts_at_tip(outline, edge) { return :crossing }
  if passes_through(outline, corner, edge, other) { return :crossing }
  if passes_through(outline, corner, other, edge) { :crossing } else { :touching }
}

fn starts_at_tip(outline: Outline, edge: Size) -> Bool {
  Edge { start, end } = outline.edges[edge]
  is_same_way(start, corner_behind(outline, edge, start), end)
}

// Whether the trace arrives at the wall from one side, and next leaves it by the other. Both of
// those edges go on from `meeting`.
fn passes_through(outline: Outline, meeting: Point, trace_edge: Size, wall_edge: Size) -> Bool {
  var at = meeting, trace = trace_edge, wall = wall_edge
  came_from = bearing(outline, wall, at, corner_behind(outline, trace, at))
  if came_from is not :left | :right { return false }

  loop {
    target = outline.edges[trace].end
    heading = bearing(outline, wall, at, target)
    match heading {
      :left | :right => return heading != came_from
      :around_tip => return false
      :ahead => {
        end = outline.edges[wall].end
        at = if is_between(target, at, end) { target } else { end }
        if at == end { wall = outline.edge_after(wall) }
      }
      :behind => {
        if at == outline.edges[wall].start { wall = outline.edge_before(wall) }
        start = outline.edges[wall].start
        at = if is_between(target, at, start) { target } else { start }
      }
    }

    if at == target { trace = outline.edge_after(trace) }
  }
}

// The tip of a spike has no sides. A trace that gets there is the spike's own way back, or else the
// tip is found to cross it.
type Bearing = left | right | ahead | behind | around_tip

// Where `target` lies for someone who's walking along the wall, and has got to `at`.
fn bearing(outline: Outline, wall: Size, at: Point, target: Point) -> Bearing {
  (behind, ahead) = (corner_behind(outline, wall, at), outline.edges[wall].end)
  if is_same_way(at, behind, ahead) { return :around_tip }
  if is_same_way(at, ahead, target) { return :ahead }
  if is_same_way(at, behind, target) { return :behind }

  (left_before, left_after) = (cross(behind, at, target) > 0, cross(at, ahead, target) > 0)
  turns_left = cross(behind, at, ahead) > 0
  is_left = if turns_left { left_before and left_after } else { left_before or left_after }
  if is_left { :left } else { :right }
}

fn corner_behind(outline: Outline, edge: Size, at: Point) -> Point {
  start = outline.edges[edge].start
  if at == start { outline.edges[outline.edge_before(edge)].start } else { start }
}

fn is_between(point: Point, a: Point, b: Point) -> Bool {
  claim if result { is_on(point, Edge { start: a, end: b }) }

  cross(point, a, b) == 0 and dot(point, a, b) < 0
}

fn is_same_way(from: Point, a: Point, b: Point) -> Bool {
  cross(from, a, b) == 0 and dot(from, a, b) > 0
}
