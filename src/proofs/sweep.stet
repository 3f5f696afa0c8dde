// Why the sweep meets every pair of edges that cross between their corners, and finds nothing wrong
// with a ring that never meets itself.
part of sweep

spec fn comes_before(a: Point, b: Point) -> Bool { a.y < b.y or (a.y == b.y and a.x < b.x) }

spec fn Wall.is_in(self, edges: [Edge]) -> Bool {
  @edge < edges.size
    and not comes_before(@north, @south)
    and (edges[@edge] == Edge { start: @south, end: @north }
      or edges[@edge] == Edge { start: @north, end: @south })
}

spec fn walls_cross(a: Wall, b: Wall) -> Bool {
  opaque
  crosses(Edge { start: a.south, end: a.north }, Edge { start: b.south, end: b.north })
}

spec fn walls_are_sorted(walls: [Wall]) -> Bool {
  every j in 0..walls.size {
    every i in 0..j { not comes_before(walls[j].south, walls[i].south) }
  }
}

spec fn no_walls_cross(walls: [Wall]) -> Bool {
  every j in 0..walls.size {
    every i in 0..j { not walls_cross(walls[j], walls[i]) }
  }
}

proof fn walls_cross_as_edges(edges: [Edge], a: Wall, b: Wall) {
  require a.is_in(edges), b.is_in(edges)
  claim walls_cross(a, b) == crosses(edges[a.edge], edges[b.edge])
  claim walls_cross(a, b) == walls_cross(b, a) and not walls_cross(a, a)
}

// Walls that cross have a point in common, so neither is wholly west of the other, or before it.
proof fn crossing_walls_meet(a: Wall, b: Wall) {
  require not comes_before(a.north, a.south), not comes_before(b.north, b.south), walls_cross(a, b)
  claim not a.is_west_of(b) and not b.is_west_of(a) and not comes_before(b.north, a.south)

  spec (p, q) = (orientation(b.south, b.north, a.north), -orientation(b.south, b.north, a.south))
  spec (r, s) = (-orientation(a.south, a.north, b.north), orientation(a.south, a.north, b.south))

  // That point is a weighted mean of either wall's ends.
  prove p + q == r + s and p * a.south.x + q * a.north.x == r * b.south.x + s * b.north.x
  means_meet(r, s, p, q, b.south.x, b.north.x, a.south.x, a.north.x)
}

// If two weighted means are equal, then their ranges overlap, or are the same single number.
proof fn means_meet(p: Int, q: Int, r: Int, s: Int, a: Int, b: Int, c: Int, d: Int) {
  require (p > 0 and q > 0 and r > 0 and s > 0) or (p < 0 and q < 0 and r < 0 and s < 0)
  require p + q == r + s, p * a + q * b == r * c + s * d
  claim max(a, b) > min(c, d) or (a == b and b == c and c == d)
}

proof fn convex_sides_are_apart(ring: [Edge]) {
  require ring.size == 4, outline.is_chain(ring)
  require crosses(
    Edge { start: ring[0].start, end: ring[2].start },
    Edge { start: ring[1].start, end: ring[3].start },
  )
  claim not has_crossing(ring)

  spec (a, b, c, d) = (ring[0].start, ring[1].start, ring[2].start, ring[3].start)
  prove ring[0].end == b and ring[1].end == c and ring[2].end == d and ring[3].end == a
}

proof fn edges_are_apart(edges: [Edge], section: Section, made: [Wall], walls: [Wall]) {
  require section.first <= section.end <= edges.size, made.size == section.end - section.first
  require every i, wall in made { wall.edge == section.first + i and wall.is_in(edges) }
  require is_permutation(walls, made), no_walls_cross(walls)
  claim not has_crossing(edges[section.first..section.end])

  spec ring = edges[section.first..section.end]
  prove every i in 0..ring.size {
    every j in 0..ring.size { not crosses(ring[i], ring[j]) }
  } by {
    walls_cross_as_edges(edges, made[i], made[j])
  }
}

spec fn walls_meet(edges: [Edge], a: Wall, b: Wall) -> Bool {
  a.edge < edges.size and b.edge < edges.size and meets(edges[a.edge], edges[b.edge])
}

spec fn no_walls_meet(edges: [Edge], walls: [Wall]) -> Bool {
  every j in 0..walls.size {
    every i in 0..j { not walls_meet(edges, walls[j], walls[i]) }
  }
}

proof fn walls_are_apart(edges: [Edge], section: Section, made: [Wall], walls: [Wall]) {
  require section.first <= section.end <= edges.size, made.size == section.end - section.first
  require every i, wall in made { wall.edge == section.first + i }
  require is_permutation(walls, made)
  claim if is_simple(edges, section) { no_walls_meet(edges, walls) }
}

// Each group can be swept as the whole can, and two walls that cross are together in one of them.
proof fn cut_loses_nothing(edges: [Edge], walls: [Wall], cut: Cut) {
  require walls_are_sorted(walls), every wall in walls { wall.is_in(edges) }

  spec near = walls.filter(wall => wall.starts_by(cut))
  spec far = walls.filter(wall => wall.goes_beyond(cut))
  claim walls_are_sorted(near) and walls_are_sorted(far)
  claim if no_walls_meet(edges, walls) { no_walls_meet(edges, near) and no_walls_meet(edges, far) }
  claim if no_walls_cross(near) and no_walls_cross(far) { no_walls_cross(walls) }

  if no_walls_cross(near) and no_walls_cross(far) {
    prove every a in walls {
      every b in walls { not walls_cross(a, b) }
    } by {
      walls_cross_as_edges(edges, a, b)
      if walls_cross(a, b) {
        crossing_walls_meet(a, b)

        // The point that they share is on one side of the cut.
        prove (near.has(a) and near.has(b)) or (far.has(a) and far.has(b))
      }
    }
  }
}
