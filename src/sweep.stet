// Finds the outlines that have no meaningful area, such as those that cross themselves.
//
// A line is swept northward up to twice. The first sweep looks for edges that cross. That isn't
// enough, since a ring may be traced twice or lie in the wrong place, so the second counts the
// layers of roof along the line.
import ./crossings { Contact, crosses, meets, orientation }
import ./faults { Fault }
import ./outline { Edge, Outline, Point, Section, cross }

part proofs/sweep

// An edge as the sweep meets it. Stepping eastward over it adds `layers` layers of roof. If it's
// level, `south` is its west end.
data Wall { edge: Size, south: Point, north: Point, layers: Int }

// Scratch space, which is reused from one ring to the next.
type Sweep {
  walls: List<Wall> = [],
  active: List<Wall> = [],  // The walls that the line has reached, and hasn't left behind.
}

pub spec fn has_crossing(ring: [Edge]) -> Bool {
  any i in 0..ring.size {
    any j in 0..ring.size { crosses(ring[i], ring[j]) }
  }
}

// Two edges of one of its rings cross between their corners.
pub spec fn is_tangled(outline: Outline) -> Bool {
  any ring in outline.rings { has_crossing(outline.edges[ring.first..ring.end]) }
}

// Its edges have nothing in common, except where one leads into the next.
pub spec fn is_simple(edges: [Edge], ring: Section) -> Bool {
  every i in ring.first..ring.end {
    every j in ring.first..ring.end { i == j or not meets(edges[i], edges[j]) }
  }
}

// It's a single ring that has some area, and never meets itself.
pub spec fn is_ordinary(outline: Outline) -> Bool {
  outline.rings.size == 1 and is_simple(outline.edges, outline.rings[0]) and outline.twice_area > 0
}

pub fn find_fault(outline: Outline) -> Fault? {
  claim result is none | some(:crosses_itself | :rings_clash | :no_area)
  claim if result is none { outline.twice_area > 0 }
  claim if is_tangled(outline) { result == :crosses_itself }
  claim if is_ordinary(outline) { result is none }
  claim if result == :crosses_itself {
    any ring in outline.rings { not is_simple(outline.edges, ring) }
  }

  var sweep = Sweep {}
  for ring in outline.rings {
    if not sweep.is_one_layer(outline, ring) { return :crosses_itself }
  }

  // Each part is checked alone, or another part's roof could make up for a stray courtyard.
  for part in outline.parts {
    if part.ring_count == 1 { continue }

    // One layer that's all negative is a courtyard with no roof around it.
    if part.twice_area < 0 or not sweep.is_one_layer(outline, part) { return :rings_clash }
  }

  if outline.parts.size > 1 and not sweep.is_one_layer(outline, outline.whole()) {
    return :rings_clash
  }

  if outline.twice_area > 0 { none } else { :no_area }
}

// True if no edges cross, and all that they enclose is enclosed once, in the same direction.
fn Sweep.is_one_layer(edit self, outline: Outline, section: Section) -> Bool {
  claim if result and outline.rings.has(section) {
    not has_crossing(outline.edges[section.first..section.end])
  }

  claim if section.ring_count == 1 and is_simple(outline.edges, section) { result }

  edges = outline.edges[section.first..section.end]
  if is_convex_quadrilateral(edges) {
    prove if outline.rings.has(section) { not has_crossing(edges) } by {
      convex_sides_are_apart(edges)
    }

    return true
  }

  @walls.clear()
  for i, edge in edges { @walls.push(wall_of(section.first + i, edge)) }

  spec made = @walls
  @walls.sort_by(wall => sweep_order(wall.south))
  proof walls_are_apart(outline.edges, section, made, @walls)
  contact = closest_contact(outline, @walls)
  if contact is :crossing { return false }
  proof edges_are_apart(outline.edges, section, made, @walls)

  // A single ring that never meets itself goes around its inside once.
  (contact is :apart and section.ring_count == 1) or @layers_agree()
}

// The sweep compares all walls that stand side by side, so a long list is cut into groups first.
fn closest_contact(outline: Outline, walls: [Wall]) -> Contact {
  proved require walls_are_sorted(walls), every wall in walls { wall.is_in(outline.edges) }
  claim result is :crossing or no_walls_cross(walls)
  claim if no_walls_meet(outline.edges, walls) { result is :apart }

  cut = find_cut(walls) else return sweep_for_contact(outline, walls)
  proof cut_loses_nothing(outline.edges, walls, cut)
  first = closest_contact(outline, walls.filter(wall => wall.starts_by(cut)))
  if first is :crossing { return first }
  first.closest(closest_contact(outline, walls.filter(wall => wall.goes_beyond(cut))))
}

type Axis = x | y

// The line where that coordinate is `at`. A wall that passes over it is in both groups.
data Cut { axis: Axis, at: Int }

fn Axis.of(self, point: Point) -> Int {
  if self is :x { point.x } else { point.y }
}

fn Wall.starts_by(self, cut: Cut) -> Bool {
  min(cut.axis.of(@south), cut.axis.of(@north)) <= cut.at
}

fn Wall.goes_beyond(self, cut: Cut) -> Bool {
  max(cut.axis.of(@south), cut.axis.of(@north)) > cut.at
}

const few_walls = 128

// Returns none if the walls are few, or if no cut comes near to halving them.
fn find_cut(walls: [Wall]) -> Cut? {
  if walls.size <= few_walls { return none }
  for axis in Axis.all {
    levels = walls.map(wall => axis.of(wall.south)).sorted()

    // These are on either side of the middle, which may be the edge of a jagged wall on both axes.
    for ninths in [4, 5] {
      cut = Cut { axis, at: levels[walls.size * ninths / 9] }
      near = walls.count(wall => wall.starts_by(cut))
      far = walls.count(wall => wall.goes_beyond(cut))
      if 5 * max(near, far) <= 3 * walls.size { return cut }
    }
  }

  none
}

fn sweep_for_contact(outline: Outline, walls: [Wall]) -> Contact {
  proved require walls_are_sorted(walls), every wall in walls { wall.is_in(outline.edges) }
  claim result is :crossing or no_walls_cross(walls)
  claim if no_walls_meet(outline.edges, walls) { result is :apart }

  var closest = Contact.apart
  var active = List<Wall>()
  for at, wall in walls {
    invariant every other in active { walls[..at].has(other) }
    invariant every i in 0..at {
      active.has(walls[i]) or comes_before(walls[i].north, walls[at - 1].south)
    }

    active.retain(other => sweep_order(other.north) >= sweep_order(wall.south))
    closest = closest.closest(contact_with(outline, wall, active))
    if closest is :crossing { return closest }
    prove every i in 0..at { not walls_cross(wall, walls[i]) } by {
      if walls_cross(wall, walls[i]) { crossing_walls_meet(wall, walls[i]) }
    }

    active.push(wall)
  }

  closest
}

fn contact_with(outline: Outline, wall: Wall, others: [Wall]) -> Contact {
  proved require wall.is_in(outline.edges), every other in others { other.is_in(outline.edges) }
  claim result is :crossing or every other in others { not walls_cross(wall, other) }
  claim result is :apart or any other in others { walls_meet(outline.edges, wall, other) }

  var closest = Contact.apart
  for other in others {
    proof walls_cross_as_edges(outline.edges, wall, other)
    if wall.is_west_of(other) or other.is_west_of(wall) {
      prove not walls_cross(wall, other) by {
        if walls_cross(wall, other) { crossing_walls_meet(wall, other) }
      }

      continue
    }

    closest = closest.closest(crossings.contact(outline, wall.edge, other.edge))
    if closest is :crossing { return closest }
  }

  closest
}

// No walls may cross, so that the active ones stay in order from west to east.
fn Sweep.layers_agree(edit self) -> Bool {
  @active.clear()
  var next = 0, fewest_layers = 0, most_layers = 0
  while @next_stop(next) is some(y) {
    @active.retain(wall => wall.north.y > y)
    first = next
    while next < @walls.size and @walls[next].south.y == y { next += 1 }
    if next > first {
      @active = merged(@active, @walls[first..next].filter(wall => wall.north.y > y))
    }

    var layers = 0
    for i in 1..@active.size {
      layers += @active[i - 1].layers
      if fewest_layers <= layers <= most_layers { continue }

      // There's no ground between two walls that run together.
      if are_in_line(@active[i - 1], @active[i]) { continue }
      fewest_layers = min(fewest_layers, layers)
      most_layers = max(most_layers, layers)
      if most_layers - fewest_layers > 1 { return false }
    }
  }

  true
}

// Puts the walls that have just been reached among the active ones, from west to east.
fn merged(active: [Wall], take reached: List<Wall>) -> List<Wall> {
  reached.sort_with((west, east) => starts_east_of(east, west))
  var walls = List<Wall>(), copied = 0
  walls.reserve(active.size + reached.size)
  for wall in reached {
    place = active.partition_point(other => starts_east_of(wall, other))
    walls.extend(active[copied..place])
    walls.push(wall)
    copied = place
  }

  walls.extend(active[copied..])
  walls
}

// Most homes are, and need no sweep. A quadrilateral is convex if its diagonals cross.
fn is_convex_quadrilateral(edges: [Edge]) -> Bool {
  [a, b, c, d] = edges else return false
  crossings.cross_between_corners(
    Edge { start: a.start, end: c.start },
    Edge { start: b.start, end: d.start },
  )
}

// The next y at which a wall starts or ends. `next` is the first wall that hasn't started.
fn Sweep.next_stop(self, next: Size) -> Int? {
  var stop: Int? = @walls.get(next)?.south.y
  for wall in @active { stop = min(stop else wall.north.y, wall.north.y) }
  stop
}

fn sweep_order(point: Point) -> (Int, Int) { (point.y, point.x) }

fn wall_of(index: Size, edge: Edge) -> Wall {
  if sweep_order(edge.start) > sweep_order(edge.end) {
    Wall { edge: index, south: edge.end, north: edge.start, layers: 1 }
  } else {
    Wall { edge: index, south: edge.start, north: edge.end, layers: -1 }
  }
}

fn Wall.is_west_of(self, other: Wall) -> Bool {
  max(@south.x, @north.x) < min(other.south.x, other.north.x)
}

// 1 if the point is west of the wall's line, -1 if it's east, and 0 if it's on it.
fn Wall.side_of(self, point: Point) -> Int { Int(cross(@south, @north, point).sign()) }

fn starts_east_of(wall: Wall, other: Wall) -> Bool {
  side = other.side_of(wall.south)
  if side == 0 { other.side_of(wall.north) < 0 } else { side < 0 }
}

fn are_in_line(a: Wall, b: Wall) -> Bool { a.side_of(b.south) == 0 and a.side_of(b.north) == 0 }
