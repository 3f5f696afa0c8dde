// Bends walls through the corners that were snapped to them. A corner on a slanted wall is seldom a
// whole number of millimetres, so rounding can push it through.
import ./outline { Outline, Point, cross, dot }

const reach = 2  // How far a corner may be from the wall, in millimetres.

// If many walls are near many corners, the bends grow with the square of the outline, and scratch
// space mustn't. A real building has only a few walls near each corner.
fn max_bends(corners: Size) -> Int { 100_000 + 10 * corners }

data Corner { point: Point, ring: Size }

// Each wall goes through the corners of the other rings that are near it, in order. Returns none
// if that takes too many bends.
pub fn bend(outline: Outline) -> Outline? {
  corners = SortedCorners(outline)
  var bent = Outline(), bends = 0
  for number, ring in outline.traced {
    var path = List<Point>()
    for i, start in ring.corners {
      path.push(start)
      end = ring.corners[(i + 1) % ring.corners.size]
      if end == start { continue }

      var near = corners.around(start, end)
        .filter(corner => corner.ring != number and is_near(corner.point, start, end))
        .map(corner => corner.point)

      // Ties go from right to left, which gives the same path whichever way the wall was traced.
      near.sort_by(point => (dot(start, end, point), cross(start, end, point)))
      near.dedup()
      bends += near.size
      if bends > max_bends(corners.by_x.size) { return none }
      path.append(near)
    }

    bent.add_ring(path, ring.kind)
  }

  bent
}

// Whether the point is within reach of the wall, and strictly between its ends.
fn is_near(point: Point, start: Point, end: Point) -> Bool {
  length_squared = dot(start, end, end)
  if not (0 < dot(start, end, point) < length_squared) { return false }

  // This is the distance times the wall's length. If its square overflows, the point is far away.
  offset = cross(start, end, point)
  offset.checked_mul(offset) is some(square) and square <= reach * reach * length_squared
}

// Saves comparing every wall with every corner.
type SortedCorners { by_x: List<Corner>, by_y: List<Corner> }

fn SortedCorners.new(outline: Outline) -> SortedCorners {
  var corners = List<Corner>()
  for number, ring in outline.traced {
    for point in ring.corners { corners.push(Corner { point, ring: number }) }
  }

  SortedCorners {
    by_x: corners.sorted_by(corner => corner.point.x),
    by_y: corners.sorted_by(corner => corner.point.y),
  }
}

// Some corners, which include all that are within reach of the wall.
fn SortedCorners.around(self, start: Point, end: Point) -> [Corner] {
  column = strip(@by_x, start.x, end.x, point => point.x)
  row = strip(@by_y, start.y, end.y, point => point.y)
  if column.size < row.size { column } else { row }
}

fn strip(sorted: [Corner], from: Int, to: Int, level: fn(Point) -> Int) -> [Corner] {
  first = sorted.partition_point(corner => level(corner.point) < min(from, to) - reach)
  end = sorted.partition_point(corner => level(corner.point) <= max(from, to) + reach)
  sorted[first..end]
}
